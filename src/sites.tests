// Files of readings and triggers for tests, and the program as it starts with them. Unless a
// comment says otherwise, each hole is read every 0.5 m down to 40 m.
import ./analysis { Analysis }
import ./app { App }
import ./borehole { Interval }
import ./bottoms
import ./plan
import ./records { Records }
import ./units
import ./viewer { Viewer }

pub const readings_header = "borehole,date,depth,a0,a180\n"
pub const triggers_header = "borehole,top,bottom,days,amber,red\n"

// The rows of one survey. `read` is given a depth in millimetres, and returns the two readings.
pub fn survey(name: Str, date: Str, read: fn(Int) -> (Int, Int)?) -> Text {
  var rows = ""
  for depth in 500..=40_000 by 500 {
    (a0, a180) = read(depth) else continue
    rows.add("{name},{date},{units.metres(depth)},{a0},{a180}\n")
  }

  rows
}

// A survey on 1 January of each year up to 2025. `read` is given a year and a depth.
pub fn yearly(name: Str, first: Int, read: fn(Int, Int) -> (Int, Int)?) -> Text {
  var rows = ""
  for year in first..=2025 {
    rows.add(survey(name, "{year}-01-01", depth => read(year, depth)))
  }

  rows
}

// The two readings of a sound probe in an interval that has moved this far.
pub fn moved(millimetres: Int) -> (Int, Int) { (50 * millimetres, -50 * millimetres) }

// A hole of 1.5 m, with oddly written readings, one that's missing and one that's out of step.
pub const untidy = """
  borehole,date,depth,a0,a180
  A,2025-01-01,0.5,0,0
  A,2025-01-01,1.0,0,0
  A,2025-01-01,1.5,0,0
  A,2026-01-01,0.5,+0050,-50.00
  A,2026-01-01,1.0,7,n/a
  A,2026-01-01,1.5,1e2,-100
  A,2026-01-01,1.62,9,-9
  """

// Seven metres of ground, which isn't narrow, moves by 56 mm.
pub fn thick_layer() -> Text {
  yearly(
    "BH",
    2024,
    (year, depth) => moved(if year == 2025 and 20_000 <= depth <= 26_500 { 4 } else { 0 }),
  )
}

// The ground is still, but in 2025 one pass of the probe is off by 80.
pub fn offset_probe() -> Text { yearly("BH", 2024, (year, _) => (80 * (year - 2024), 0)) }

// Boreholes A to G have each moved at 20 m, and D's latest survey stops short of the bottom.
pub fn seven_holes() -> Text {
  [("A", 5), ("B", 2), ("C", 8), ("D", 0), ("E", 30), ("F", 90), ("G", -60)]
    .map(((name, shift)) => {
      yearly(name, 2024, (year, depth) => match (year, depth) {
        (2025, 20_000) => moved(shift)
        (2025, 40_000) if name == "D" => none
        else => moved(0)
      })
    })
    .join("")
}

pub const five_triggers = "A,,,,25,50\nD,,,,25,50\nE,,,,25,50\nG,,,,25,50\nF,,,,40,80"

// `shifts` has how far 20 m has moved in each year up to 2025. The surveys of 2024 and 2025 stop at
// 39 m, unless they're the first.
pub fn silted(shifts: [Int], name: Str = "BH") -> Text {
  first = 2026 - shifts.size
  yearly(name, first, (year, depth) => {
    if year >= 2024 and year > first and depth > 39_000 { return none }
    moved(if depth == 20_000 { shifts[year - first] } else { 0 })
  })
}

// The readings and the triggers are rows without a header.
pub fn opened(readings: Str, triggers: Str = "*,,,,25,50", bottom: [Text] = []) -> App {
  from_files("{readings_header}{readings}", triggers, bottom)
}

// 20 m creeps, and the first survey has a row at 400 m. The bottom is named above that.
pub fn mistyped() -> App {
  readings =
    yearly("BH", 2022, (year, depth) => moved(if depth == 20_000 { 2 * (year - 2022) } else { 0 }))
  opened("{readings}BH,2022-01-01,400.0,0,0\n", bottom: ["BH=40.5"])
}

// 20 m speeds up in the last month, under one trigger for a year's rate and one for a month's.
pub fn two_rates() -> App {
  readings = [("2024-01-01", 0), ("2024-12-02", 3), ("2025-01-01", 10)].map(
    ((date, shift)) => survey("BH", date, depth => moved(if depth == 20_000 { shift } else { 0 }))
  )

  opened(readings.join(""), "BH,20,22,335,20,60\nBH,20,22,28,20,60")
}

// One borehole with `yearly` surveys, and no triggers.
pub fn opened_yearly(first: Int, read: fn(Int, Int) -> (Int, Int)?) -> App {
  opened(yearly("BH", first, read), triggers: "")
}

// The readings have a header of their own.
pub fn from_files(
  readings: Str,
  triggers: Str = "",
  bottom: [Text] = [],
  interval: Interval? = none,
) -> App {
  var found = Records(25_000)
  found.add_file(readings)
  var holes = found.finish(interval)
  bottoms.apply(edit holes, bottom)
  by_hole = plan.read("{triggers_header}{triggers}", holes)
  App(List.filled_by(holes.size, at => Viewer(Analysis(holes[at], triggers: by_hole[at]))))
}
