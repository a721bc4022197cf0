import /src/app { Page }
import /src/samples
import /src/sessions { body_row, demo_after, frame_after, key_for, lines_after, page_down, page_of }
import /src/sites

test "the findings cover every survey" {
  screen = demo_after("5")
  expect screen.contains("Narrow zones that have kept shifting: 1")
  expect screen.contains("! 2024-10-11: Checksums drift +29")  // 27 of drift, and some noise.
  expect screen.contains("? 2023-04-06: Missing at 11.0 and 11.5 m")
}

test "warnings that don't fit are counted, and the findings scroll" {
  hole = samples.hole(30, 60, (at, level) => {
    tilt = if level % 12 == 6 { 50 * at } else { 0 }
    samples.pair(tilt + 20 * at, -tilt)
  })

  var state = samples.opened(hole)
  screen = frame_after(edit state, "5").text()
  expect screen.contains("Movement (2 more in Findings)") and screen.count("confirmed") == 5
  expect not screen.contains("Gaps in")
  expect frame_after(edit state, page_down.repeat(3)).text().contains("Gaps in")
}

test "a zone is marked on the depth axis and dated in the findings, whichever surveys are suspect" {
  hole = samples.hole(5, 39, (at, level) => {
    tilt = if level == 7 { 50 * at } else { 0 }
    stray = if level == 30 { 100 } else { 0 }
    samples.pair(stray + tilt, stray - tilt)
  })

  var state = samples.opened(hole, each(0..5))
  for shown in [Page.map, :profiles] {
    marked = lines_after(edit state, key_for(shown)).filter(line => line.contains(" ▲"))
    expect marked.size == 1 and marked[0].starts_with("16.0 ▲")
  }

  expect lines_after(edit state, "5")[body_row].ends_with("confirmed {samples.day(300)}")
}

test "a bulge is named in the findings as well as in the warnings" {
  hole = samples.hole(4, 21, (at, level) => {
    tilt = 50 * at * (Int(level == 5) - Int(level == 6))
    samples.pair(tilt, -tilt)
  })

  var state = samples.opened(hole)
  expect frame_after(edit state, "5").text().count("▲ Bulge 7.5–8.5 m: 0.0 mm, 0.0 mm/yr") == 2
}

test "Findings begins with every trigger, worst first, with its levels and its two surveys" {
  var state = sites.two_rates()
  expect page_of(lines_after(edit state, "5"))[..6] == [
    "Triggers: 2",
    "Red 20.0–22.0 m: +85.2 mm/yr at 20.0 m",
    "amber 20 and red 60 mm/yr, from 2024-12-02 to 2025-01-01",
    "Clear 20.0–22.0 m: +10.0 mm/yr at 20.0 m",
    "amber 20 and red 60 mm/yr, from 2024-01-01 to 2025-01-01",
    "Narrow zones that have kept shifting: 0",
  ]
}
