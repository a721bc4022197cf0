import /src/analysis { Analysis }
import /src/samples { pair }

// The layer is at -4, 0, +2 and +5 mm on days 0, 100, 300 and 1,000. The survey of day 200 missed
// it, and that of day 300 is suspect. The last may have missed the layer's still half.
fn chart(is_last_whole: Bool) -> List<Text> {
  millimetres = [-4, 0, 0, 2, 5]
  var hole = samples.hole(5, 2, (at, level) => {
    if at == 2 or (at == 4 and level == 1 and not is_last_whole) { return none }
    tilt = if level == 0 { 50 * millimetres[at] } else { 0 }
    offset = if at == 3 { 20 } else { 0 }
    pair(offset + tilt, offset - tilt)
  })

  hole.surveys[4].date = samples.day(1000)
  var view = Viewer(Analysis(hole, baseline: 1))
  view.open_bracket()
  view.move_down(1)
  var frame = Frame.new((margin + 21, 7))
  draw_chart(edit frame, view, 0)
  frame.text().lines().map(line => "{line}")
}

test "the chart places each survey by its date and its movement from the baseline" {
  expect chart(is_last_whole: true) == [
    "   +5 mm             ⢀⣀⡠⠤⠤⠒⠒⠊+",
    "             ⢀⡠⠤⠔⠒⠒⠉⠉⠁",
    "       0 ┄⢀⠖⠉⠁┄┄┄┄┄┄┄┄┄┄┄┄┄┄┄┄",
    "         ⢀⠎",
    "      -5 ⠊",
    "         ────?─!┬──────┬──────",
    "2020-01-01      2021   2022",
  ]
}

test "the chart runs in question marks to an uncertain survey" {
  expect chart(is_last_whole: false)[..3] == [
    "   +5 mm             ?????????",
    "             ⢀⡠⠄??????",
    "       0 ┄⢀⠖⠉⠁┄┄┄┄┄┄┄┄┄┄┄┄┄┄┄┄",
  ]
}

// The labels down the left, for a layer that has moved this far.
fn labels(millimetres: Int, gain: Int = 0, rows: Int = 7) -> List<Text> {
  hole = samples.hole(2, 1, (at, _) => pair(50 * millimetres * at, -50 * millimetres * at))
  var frame = Frame.new((margin + 21, rows))
  draw_chart(edit frame, Viewer(Analysis(hole)), gain)
  lines = frame.text().lines()[..rows - 2].map(line => "{line.first_bytes(margin).trim()}")
  lines.filter(label => not label.is_empty())
}

test "the scale keeps its unit when zero is in the top row" {
  expect labels(-300) == ["0 mm", "-500"]
}

test "every scale has its unit, its zero and another figure" {
  found = labels(each(-300, -20, -3, 0, 3, 20, 300), each(0, 3, 9), each(4..12))
  expect found.size >= 2 and found[0].ends_with(" mm")
  expect found.count(label => label.starts_with("0")) == 1
}
