import /src/demo
import /src/samples
import /src/sessions {
  body_of, body_row, demo_after, file_after, frame_after, lines_after, page_row, warning_row,
}
import /src/sites { untidy }

test "the map never shades a cell that's summed through a gap" {
  expect body_of(file_after(untidy, "j"))[..4] == [
    "0.5 ···········???????????",
    "1.0 ···········???????????",
    "1.5 ···········▒▒▒▒▒▒▒▒▒▒▒",
    "╵2025-01-01╵2026-01-01",
  ]
}

test "the zoomed map has the figures, and one interval's shift doesn't depend on a gap below" {
  expect body_of(file_after(untidy, "z"))[..3] == ["0.5 0.0 +3.0?", "1.0 0.0 +2.0?", "1.5 0.0 +2.0"]
  expect body_of(file_after(untidy, "zm"))[..3] == ["0.5 0.0 +1.0", "1.0 0.0 ?", "1.5 0.0 +2.0"]
}

test "the map marks zones and suspect surveys" {
  lines = file_after(demo.readings(), "m")
  expect lines[page_row] == "B ! ! !"
  shaded = body_of(lines)[..12].filter(line => line.contains("▒"))
  expect not shaded.is_empty() and shaded.all(line => line.contains("▲"))
}

test "the scale can be narrowed, and widened until everything fits" {
  expect demo_after("-").contains("+50 mm") and demo_after("++").contains("+10 mm")
}

test "a row of the map is uncertain if any of the depths that share it is" {
  gap = each(6, 7, 8)
  hole = samples.hole(2, 39, (at, level) => {
    if (at, level) == (1, gap) { none } else { samples.pair(0, 0) }
  })

  // Three levels share each of 13 rows, so the gap is in the third row from the bottom.
  var state = samples.opened(hole)
  for row, line in body_of(frame_after(edit state, "").text().lines())[..13] {
    expect line.contains("?") == (row <= 10)
  }

  for row, line in body_of(frame_after(edit state, "m").text().lines())[..13] {
    expect line.contains("?") == (row == 10)
  }
}

test "a crowded map and a narrow warning never cut off a question mark" {
  hole = samples.hole(20, 13, (at, level) => {
    tilt = if level is 5 | 6 { 500 * at } else { 0 }
    if (at, level) == (19, 5) { none } else { samples.pair(tilt, -tilt) }
  })

  var state = samples.opened(hole)
  expect lines_after(edit state, "z")[body_row].ends_with(" +340.0 +360.0 +190.0?")
  for columns in 30..=80 {
    warning = frame_after(edit state, "", (columns, 24)).text().lines()[warning_row]
    expect warning.starts_with("▲") and warning.count("+") == warning.count("?")
  }
}

test "movement toward A0 is warm, and movement away from it is cool" {
  expect shading(1.0).1.color == :numbered(warm[8]) and shading(-1.0).1.color == :numbered(cool[8])
}
