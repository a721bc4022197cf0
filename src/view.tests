import ./samples
import ./sessions {
  demo_after, file_after, frame_after, heading_row, key_for, lines_after, warning_row,
}
import ./sites { from_files, opened, untidy }
import ./warning

test "every page names the baseline, and shows a doubt beside a movement warning" {
  screen = demo_after(key_for(each(Page.all)))
  expect screen.lines()[heading_row].contains("Baseline 2019-01-")
  expect screen.lines().any(line => line.starts_with("▲ 22.0–23.5 m") and line.contains("! Offset"))
}

test "the cursor says why a displacement is uncertain" {
  expect file_after(untidy, "k")
    .has("At 0.5 m: +3.0? mm, uncertain: this survey has a gap at 1.0 m")
  expect file_after(untidy, "bh")
    .has("At 0.5 m: -3.0? mm, uncertain: the baseline has a gap at 1.0 m")
  expect file_after(untidy, "jj").has("At 1.5 m: +2.0 mm, with +2.0 mm in this interval")
}

test "? opens the help, and Esc closes it" {
  expect demo_after("?").contains("choose a page")
  expect not demo_after("?\x1b").contains("choose a page")
}

test "every page can be drawn at any size, even for a single reading" {
  state = from_files(each(untidy, "borehole,date,depth,a0,a180\nA,2025-01-01,0,,"))
  typed = key_for(each(Page.all)) + each("", "z[y")
  for columns in [0, 1, 10, 11, 34, 35, 200] {
    for rows in [0, 1, 9, 10, 12, 13, 16, 60] {
      var fresh = copy state
      expect frame_after(edit fresh, typed, (columns, rows)).rows <= max(rows, 1)
    }
  }
}

// One interval keeps shifting, every later survey's probe is off, and one reading is lost.
fn troubled() -> App {
  hole = samples.hole(6, 24, (at, level) => {
    if (at, level) == (2, 5) { return none }
    tilt = if level == 5 { 50 * at } else { 0 }
    samples.pair(tilt + 40 * at, -tilt)
  })

  samples.opened(hole)
}

const every_key = "123456\tkjhlnpb y[]wecmz+-\r"

test "no keys take a warning, a doubt or the baseline's name off the screen" (choices: List<u8>) {
  var state = troubled()
  for choice in choices.first_items(30) {
    typed = "{Char(every_key[choice % every_key.size])}"
    screen = frame_after(edit state, typed).text()
    study = state.viewer().study
    expect screen.contains("Baseline {study.baseline_survey().name()}")
    warning = screen.lines()[warning_row]
    expect warning.starts_with("▲ 9.5–10.0 m")
    expect warning.contains("! Offset") == (state.viewer().at != study.baseline)
  }
}

test "a borehole isn't called still before there are enough surveys to tell" {
  expect file_after(untidy, "").any(line => line.starts_with("Too few surveys"))
  expect demo_after("n").contains("No narrow zone keeps shifting")
}

type Fault = offset | drift | stray_at_slip | stray_in_baseline

test "no kind of doubt takes away the warning of a sudden slip" {
  fault = each(Fault.all)
  hole = samples.hole(2, 21, (at, level) => {
    tilt = if (at, level) == (1, 5) { 900 } else { 0 }
    error = match (fault, at, level) {
      (:offset, 1, _) | (:stray_at_slip, 1, 5) | (:stray_in_baseline, 0, 5) => 20
      (:drift, 1, _) => level - 10
      else => 0
    }

    samples.pair(tilt + error, error - tilt)
  })

  var state = samples.opened(hole)
  for shown in Page.all {
    lines = frame_after(edit state, key_for(shown)).text().lines()
    expect lines[warning_row].starts_with("△ Watch 8.0–8.5 m: +18.0 mm ")
      and lines[warning_row].contains(" ! ")
    expect lines.has("△ Watch 8.0–8.5 m: +18.0 mm") == (shown == :findings)
  }
}

test "readings that fall out of step part-way down don't move the fixed bottom up" {
  var text = "borehole,date,depth,a0,a180\n"
  for depth in ["0.5", "1.0", "1.5", "2.3", "2.8"] {
    text.add("A,2025-01-01,{depth},0,0\n")
    text.add("A,2026-01-01,{depth},{if depth == "2.3" { "900,-900" } else { "0,0" }}\n")
  }

  expect file_after(text, "").any(line => line.starts_with("At 0.5 m: 0.0? mm, uncertain"))
}

test "a warning whose rate starts at a suspect survey has that doubt beside it" {
  hole = samples.hole(9, 21, (at, level) => {
    tilt = if level == 5 { 50 * at } else { 0 }
    samples.pair(tilt + if (at, level) == (4, 5) { 400 } else { 0 }, -tilt)
  })

  var state = samples.opened(hole)
  expect lines_after(edit state, "")[warning_row]
    == "▲ 8.0–8.5 m: +8.0 mm, 0.0 mm/yr ! Rate starts at suspect 2021-02-04"
}

test "a zone that a faulty probe made isn't given the all-clear once the probe is mended" {
  hole =
    samples.hole(10, 21, (at, level) => samples.pair(if at < 5 { 20 * at * level } else { 0 }, 0))
  var state = samples.opened(hole)
  warning = lines_after(edit state, "")[warning_row]
  expect warning.starts_with("▲") and warning.ends_with("! 4 other surveys are suspect")
}

test "wherever the cursor and the baseline are, a faulty survey puts a doubt beside the warning" {
  faulty = each(0..6)
  hole = samples.hole(6, 9, (at, level) => {
    tilt = if level == 5 { 50 * at } else { 0 }
    samples.pair(tilt + if (at, level) == (faulty, 2) { 40 } else { 0 }, -tilt)
  })

  baseline = each(0..6)
  var state = samples.opened(hole, baseline)
  for at in 0..6 {
    state.viewer().go_to(at)
    warning = lines_after(edit state, "")[warning_row]
    expect warning.starts_with("▲")

    // Four surveys back is the last that's about a year older.
    expect warning.cut_text(" ! ").1
      == if faulty == at {
        "Odd checksum at 3.5 m"
      } else if faulty == baseline {
        "The baseline itself is suspect"
      } else if faulty == max(at - 4, 0) {
        "Rate starts at suspect {samples.day(100 * faulty)}"
      } else {
        "1 other survey is suspect"
      }
  }
}

test "a hole that the probe can no longer get down isn't called still" {
  (tilt, verdict) =
    each((0, "Too few readings to judge 11 depths"), (2000, "△ Watch 5.5–6.0 m: was +40.0 mm"))
  hole = samples.hole(6, 21, (at, level) => match (at, level) {
    (4, 10) => samples.pair(tilt, -tilt)
    (5, 0..=10) => none
    else => samples.pair(0, 0)
  })

  var state = samples.opened(hole)
  expect lines_after(edit state, "")[warning_row].starts_with(verdict)
}

test "checksums aren't called sound when a survey or its baseline has none" {
  hole = samples.hole(2, 3, (at, _) => if at == 1 { none } else { samples.pair(0, 0) })
  var state = samples.opened(hole)
  expect lines_after(edit state, each("", "bh"))[warning_row].ends_with("No checksums to compare")
}

test "each all-clear is given just when there are the readings for it" (luck: [[u8; 2]; 5]) {
  hole = samples.hole(5, 2, (at, level) => if luck[at][level] % 4 == 1 {
    none
  } else {
    samples.pair(0, 0)
  })

  var state = samples.opened(hole)
  verdicts = lines_after(edit state, "")[warning_row]
  expect verdicts.starts_with("No narrow zone") == hole.depths.all(depth => {
    hole.surveys[4].pairs.has(depth) and hole.surveys.count(found => found.pairs.has(depth)) >= 4
  })

  expect verdicts.contains("No sign of error") == [0, 4].all(at => hole.surveys[at].pairs.size > 0)
}

// Most depths are in step, and most readings can be used.
data Row { hole: Bool, survey: u8, place: u8, a0: i16, a180: i16 }

fn Row.text(self) -> Text {
  depth = Int(@place % 16) * 500 + if @place % 7 == 6 { 130 } else { 0 }
  "{@hole},{samples.day(Int(@survey % 6) * 170)},{units.metres(depth)},{@a0},{@a180}"
}

test "any keys work on a ragged file, at any size" (
  first: Row,
  others: List<Row>,
  presses: List<(u8, u8, u8)>,
) {
  rows = Map.of(others + [first], row => (Row { ..row, a0: 0, a180: 0 }.text(), row.text()))
  var state = from_files("borehole,date,depth,a0,a180\n{rows.values().join("\n")}")
  for (choice, columns, height) in presses.first_items(20) {
    typed = "{Char(every_key[choice % every_key.size])}"
    _ = frame_after(edit state, typed, (columns % 100, height % 40))
    expect state.viewer().rows().has(state.viewer().depth)
  }

  screen = frame_after(edit state, "").text()
  expect screen.contains("Baseline {state.viewer().study.baseline_survey().name()}")

  // A zone is first unless a slip has more recent movement than every zone.
  (study, at) = (state.viewer().study, state.viewer().at)
  moves =
    warning.slips(study.value, at).map(slip => slip.layer.recent_movement(study.hole.value, at))
  expect screen.lines()[warning_row].starts_with("▲") == study.zones.any(
    zone => zone.layer.recent_movement(study.hole.value, at) >= (moves.max() else 0)
  )
}

test "the help fits, and explains the Dam page and the levels" {
  var state = opened(sites.thick_layer())
  screen = frame_after(edit state, "?").text()
  expect screen.contains(
    each("1-6 Tab", "(also k j)", "this borehole's Map", "Unknown: may not be")
  )
}
