// Small boreholes for tests. With these readings, 50 units of tilt move an interval by 1 mm.
import time { Date }
import ./analysis { Analysis }
import ./app { App }
import ./borehole { Borehole, Interval }
import ./survey { Pair, Reading, Survey }
import ./units { Depth }
import ./viewer { Viewer }

pub fn pair(a0: Int, a180: Int) -> Pair {
  Pair { a0: Reading("{a0}", 25_000), a180: Reading("{a180}", 25_000) }
}

pub fn day(number: Int) -> Date {
  Date { year: 2020, month: 1, day: 1 }.plus_days(number) else panic("it's not that far")
}

// A survey that finds the hole vertical at these depths.
pub fn survey_at(depths: [Depth], days: Int = 0) -> Survey {
  Survey { date: day(days), pairs: Map.of(depths, depth => (depth, pair(0, 0))) }
}

// Surveys 100 days apart. `read` is given a survey's position and a level.
pub fn hole(surveys: Size, levels: Size, read: fn(Int, Int) -> Pair?) -> Borehole {
  spaced_hole(500, surveys, levels, read)
}

pub fn spaced_hole(
  interval: Interval,
  surveys: Size,
  levels: Size,
  read: fn(Int, Int) -> Pair?,
) -> Borehole {
  depths = List.filled_by(levels, level => Depth((levels - level) * interval))
  var found = List.filled_by(surveys, at => Survey { date: day(at * 100) })
  for at in 0..surveys {
    for level, depth in depths {
      if read(at, level) is some(recorded) { found[at].pairs[depth] = recorded }
    }
  }

  Borehole { name: "BH-1", interval, depths, surveys: found }
}

// The program as it starts with just this borehole.
pub fn opened(take only: Borehole, baseline: Size = 0) -> App {
  App([Viewer(Analysis(only, baseline))])
}
