import /src/analysis { Analysis }
import /src/samples { pair }
import /src/sessions { body_of, demo_after, file_after, frame_after }
import /src/sites { untidy }

// The layer is at -4, 0, +2 and +5 mm on days 0, 100, 300 and 1,000. The survey of day 200 missed
// it, and that of day 300 is suspect. The last may have missed the layer's still half.
fn chart(is_last_whole: Bool) -> List<Text> {
  millimetres = [-4, 0, 0, 2, 5]
  var hole = samples.hole(5, 2, (at, level) => {
    if at == 2 or (at == 4 and level == 1 and not is_last_whole) { return none }
    tilt = if level == 0 { 50 * millimetres[at] } else { 0 }
    offset = if at == 3 { 20 } else { 0 }
    pair(offset + tilt, offset - tilt)
  })

  hole.surveys[4].date = samples.day(1000)
  var view = Viewer(Analysis(hole, baseline: 1))
  view.open_bracket()
  view.move_down(1)
  var frame = Frame.new((margin + 21, 7))
  draw_chart(edit frame, view, 0)
  frame.text().lines().map(line => "{line}")
}

test "the chart places each survey by its date and its movement from the baseline" {
  expect chart(is_last_whole: true) == [
    "   +5 mm             ⢀⣀⡠⠤⠤⠒⠒⠊+",
    "             ⢀⡠⠤⠔⠒⠒⠉⠉⠁",
    "       0 ┄⢀⠖⠉⠁┄┄┄┄┄┄┄┄┄┄┄┄┄┄┄┄",
    "         ⢀⠎",
    "      -5 ⠊",
    "         ────?─!┬──────┬──────",
    "2020-01-01      2021   2022",
  ]
}

test "the chart runs in question marks to an uncertain survey" {
  expect chart(is_last_whole: false)[..3] == [
    "   +5 mm             ?????????",
    "             ⢀⡠⠄??????",
    "       0 ┄⢀⠖⠉⠁┄┄┄┄┄┄┄┄┄┄┄┄┄┄┄┄",
  ]
}

// The labels down the left, for a layer that has moved this far.
fn labels(millimetres: Int, gain: Int = 0, rows: Int = 7) -> List<Text> {
  hole = samples.hole(2, 1, (at, _) => pair(50 * millimetres * at, -50 * millimetres * at))
  var frame = Frame.new((margin + 21, rows))
  draw_chart(edit frame, Viewer(Analysis(hole)), gain)
  lines = frame.text().lines()[..rows - 2].map(line => "{line.first_bytes(margin).trim()}")
  lines.filter(label => not label.is_empty())
}

test "the scale keeps its unit when zero is in the top row" {
  expect labels(-300) == ["0 mm", "-500"]
}

test "every scale has its unit, its zero and another figure" {
  found = labels(each(-300, -20, -3, 0, 3, 20, 300), each(0, 3, 9), each(4..12))
  expect found.size >= 2 and found[0].ends_with(" mm")
  expect found.count(label => label.starts_with("0")) == 1
}

test "a bracket's rates are uncertain only if there's a gap inside it" {
  expect file_after(untidy, "3[]").has("Latest +1.0 mm/yr Past year +1.0 mm/yr Overall +1.0 mm/yr")
  expect file_after(untidy, "3[jj]").has("Bracket 0.5–2.0 m: +3.0? mm, +3.0? mm/yr")
  expect file_after(untidy, "3j").has("Latest unknown Past year unknown Overall unknown")
}

test "the past year starts at last year's survey, though that's a little under a year ago" {
  expect demo_after("3").contains("363 days from 2025-10-23")
}

// One interval moves by 1, 3 and 5 mm, in 100 days each.
fn speeding_up(baseline: Size) -> App {
  hole = samples.hole(4, 1, (at, _) => samples.pair(50 * at * at, -50 * at * at))
  samples.opened(hole, baseline)
}

test "the overall rate runs between the named baseline and this survey, either way round" {
  var state = speeding_up(baseline: 2)
  expect frame_after(edit state, "3").text().contains("Overall +18.3 mm/yr")
  expect frame_after(edit state, "h").text().contains("Overall unknown")
  expect frame_after(edit state, "h").text().contains("Overall +11.0 mm/yr")
}

test "the rate's chart passes through zero at the named baseline" {
  var state = speeding_up(baseline: 2)
  chart = body_of(frame_after(edit state, "3h").text().lines())[..11].map(line => line.trim())
  expect chart[0].starts_with("+5 mm") and chart[10].starts_with("-5")
  expect chart[5].starts_with("0 ") and chart[5].contains("+")
}
