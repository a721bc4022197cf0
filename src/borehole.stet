// A borehole's surveys, and the evenly spaced depths at which they're compared.
//
// A *level* is a position in those depths. Level 0 is the deepest, and stands on the fixed bottom.
import ./survey { Survey }
import ./units { Depth }

// The distance between readings, in millimetres. Each reading gives the tilt of this much casing
// below its depth.
pub type Interval = Int where 100 <= it <= 10_000

// The length of a standard probe.
const usual_interval: Interval = 500

pub data Borehole {
  name: Text,
  interval: Interval,
  depths: List<Depth>,
  surveys: List<Survey>,          // Oldest first.
  is_bottom_named: Bool = false,  // If so, the surveys may have readings under it.
  cut_off: List<Depth> = [],      // The depths that a named bottom took away, deepest first.
} where depths.size > 0 and surveys.size > 0

// Without `given_interval`, it's taken from the readings.
pub fn Borehole.new(
  name: Str,
  take surveys: List<Survey>,
  given_interval: Interval? = none,
) -> Borehole {
  require surveys.any(found => not found.pairs.is_empty())
  claim identical(result.surveys, old surveys)

  // The levels run up from the bottom, an interval apart.
  claim every level, depth in result.depths { depth == result.depths[0] - level * result.interval }

  // They reach to within an interval of every reading, even one that's out of step. So none lies
  // under the fixed bottom.
  claim every found in old surveys {
    every depth, _ in found.pairs {
      result.depths[result.depths.size - 1] - result.interval
        < depth
        < result.depths[0] + result.interval
    }
  }

  // The bottom is no deeper than the probe has been.
  claim any found in old surveys {
    any depth, _ in found.pairs { depth >= result.depths[0] }
  }

  interval = given_interval else usual_gap(surveys) else usual_interval
  Borehole { name, interval, depths: ladder(recorded_depths(surveys), interval), surveys }
}

fn recorded_depths(surveys: [Survey]) -> List<Depth> {
  claim every found in surveys {
    every depth, _ in found.pairs { result.has(depth) }
  }

  claim every depth in result {
    any found in surveys { found.pairs.has(depth) }
  }

  surveys.flat_map(found => found.pairs.keys())
}

// No depth is left out, so one that every survey skipped, or read out of step, counts as missing.
fn ladder(recorded: [Depth], interval: Interval) -> List<Depth> {
  require not recorded.is_empty()
  claim result.size > 0 and any depth in recorded { depth >= result[0] }
  claim every level, depth in result { depth == result[0] - level * interval }
  claim every depth in recorded {
    result[result.size - 1] - interval < depth < result[0] + interval
  }

  offset = commonest(recorded.map(depth => depth % interval)) else panic("there's a reading")
  top = recorded.min() else panic("there's a reading")
  deepest = recorded.max() else panic("there's a reading")
  bottom = deepest - (deepest - offset).floor_mod(interval)
  List.filled_by((bottom - top) / interval + 1, level => Depth(bottom - level * interval))
}

fn usual_gap(surveys: [Survey]) -> Interval? {
  var gaps = List<Int>()
  for found in surveys {
    depths = found.pairs.keys().sorted()
    for at in 1..depths.size {
      if Interval.of(depths[at] - depths[at - 1]) is some(gap) { gaps.push(gap) }
    }
  }

  Interval.of(try commonest(gaps))
}

// A tie goes to the smallest.
fn commonest(values: [Int]) -> Int? {
  var counts = Map<Int, Int>()
  for value in values { counts.increment(value) }
  counts.entry_list().min_by(entry => (-entry.value, entry.key))?.key
}

// The position of the latest survey.
pub fn Borehole.latest(self) -> Size { @surveys.size - 1 }

// The foot of the deepest interval. It may be deeper than any reading can be.
pub fn Borehole.fixed_bottom(self) -> Int { @depths[0] + @interval }

pub fn Borehole.is_below_bottom(self, depth: Depth) -> Bool { depth >= @fixed_bottom() }

// The level whose interval ends at this depth.
pub fn Borehole.level_standing_on(self, foot: Int) -> Size? {
  @depths.find_where(depth => depth + @interval == foot)
}

// Drops the levels under this one. The surveys keep all their readings.
pub fn Borehole.end_at(edit self, level: Size) {
  require level < @depths.size
  claim @is_bottom_named and @fixed_bottom() == (old @depths)[level] + @interval
  claim @depths == (old @depths)[level..]
  claim @name == old @name and @interval == old @interval and identical(@surveys, old @surveys)
  claim @cut_off + @depths == old @cut_off + old @depths

  @cut_off.extend(@depths[..level])
  @depths = copy @depths[level..]
  @is_bottom_named = true
}

// The borehole as it would be if no bottom had been named. See WholeHole.
pub fn Borehole.without_named_bottom(self) -> Borehole {
  Borehole { name: @name, interval: @interval, depths: @cut_off + @depths, surveys: @surveys }
}

// Returns none for a depth that's out of step with the rest, or under the fixed bottom.
pub fn Borehole.level_at(self, depth: Depth) -> Size? {
  // A reading is never given another depth's figures.
  claim if result is some(level) { @depths.get(level) == depth }

  level = @nearest_level(depth)
  if @depths[level] == depth { level } else { none }
}

pub fn Borehole.nearest_level(self, depth: Depth) -> Size {
  claim result < @depths.size

  ((@depths[0] - depth + @interval / 2) / @interval).clamp(0, @depths.size - 1)
}

// Finds a survey by its name, or else the first that has this date.
pub fn Borehole.find_survey(self, name: Str) -> Size? {
  claim (result is not none)
    == @surveys.any(found => found.name() == name or "{found.date}" == name)
  claim if result is some(at) { @surveys[at].name() == name or "{@surveys[at].date}" == name }

  @surveys.find_where(found => found.name() == name)
    else @surveys.find_where(found => "{found.date}" == name)
}
