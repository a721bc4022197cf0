import /src/analysis { Analysis }
import /src/samples { pair }
import /src/sessions { demo_after, file_after, page_of }
import /src/sites { untidy }
import /src/viewer { Viewer }

// The baseline is the middle survey. The first, which is overlaid, is at -4 mm across 3.0 m and has
// a gap at 0.5 m. The last is at +3 mm across 1.5 m. Two depths share each row.
fn chart(measure: Measure) -> List<Text> {
  hole = samples.hole(3, 10, (at, level) => match (at, level) {
    (0, 4) => pair(-200, 200)
    (0, 9) => none
    (2, 7) => pair(150, -150)
    else => pair(0, 0)
  })

  var view = Viewer(Analysis(hole, baseline: 1))
  view.go_to(0)
  view.toggle_overlay()
  view.go_to(2)
  var frame = Frame.new((54, 6))
  draw(edit frame, App { viewers: [view], measure })
  frame.text().lines().map(line => "{line}")
}

test "each line is its own survey's displacement, from the fixed bottom up" {
  expect chart(:total) == [
    "   0.5     ?a      │     ⢸*    Displacement",
    "   1.5     ⡇       ⢠⠤⠔⠒⠒⠊⠉     mm at 0.5 m",
    "   2.5     ⠧⠤⢄⣀⣀⣀⡀ ⢸           *  2020-07-19      +3.0",
    "   3.5           ⠈⠉⢹           a  2020-01-01     -4.0?",
    "   4.5             ⢸",
    "      -5 ──────────0────────── +5 mm",
  ]
}

test "each line can be its own survey's shift per interval" {
  expect chart(:step) == [
    "   0.5             ⢸⠤⣀⣀⣀       Shift per interval",
    "   1.5             ⢸⠤⠔⠒⠒⠋⠉     mm at 0.5 m",
    "   2.5     ⠤⠤⢔⣒⣒⣒⡊⠉⢹           *  2020-07-19       0.0",
    "   3.5           ⠈⠉⢹           a  2020-01-01         ?",
    "   4.5             ⠸",
    "      -5 ──────────0────────── +5 mm",
  ]
}

test "a profile is drawn in question marks above a gap" {
  chart = page_of(file_after(untidy, "2"))
  expect chart[0].starts_with("0.5 │ ?") and chart[1].starts_with("1.0 │ ?")
  expect chart[2].contains("⣀")
}

test "surveys are overlaid one at a time or by year, and taken off again" {
  expect demo_after("2h l").contains("a 2026-07-") and demo_after("2").contains("*! 2026-10-")
  expect demo_after("2y").contains("a 2019-10-") and demo_after("2y").contains("h! 2026-10-")
  expect not demo_after("2h  l").contains("2026-07-") and not demo_after("2yc").contains("2019-10-")
}
