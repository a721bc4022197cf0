import ./samples
import ./sessions { demo_after, file_after, frame_after, heading_row, key_for, warning_row }
import ./sites { from_files, opened, untidy }

test "every page names the baseline, and shows a doubt beside a movement warning" {
  screen = demo_after(key_for(each(Page.all)))
  expect screen.lines()[heading_row].contains("Baseline 2019-01-")
  expect screen.lines().any(line => line.starts_with("▲ 22.0–23.5 m") and line.contains("! Offset"))
}

test "the cursor says why a displacement is uncertain" {
  expect file_after(untidy, "k")
    .has("At 0.5 m: +3.0? mm, uncertain: this survey has a gap at 1.0 m")
  expect file_after(untidy, "bh")
    .has("At 0.5 m: -3.0? mm, uncertain: the baseline has a gap at 1.0 m")
  expect file_after(untidy, "jj").has("At 1.5 m: +2.0 mm, with +2.0 mm in this interval")
}

test "? opens the help, and Esc closes it" {
  expect demo_after("?").contains("choose a page")
  expect not demo_after("?\x1b").contains("choose a page")
}

test "every page can be drawn at any size, even for a single reading" {
  state = from_files(each(untidy, "borehole,date,depth,a0,a180\nA,2025-01-01,0,,"))
  typed = key_for(each(Page.all)) + each("", "z[y")
  for columns in [0, 1, 10, 11, 34, 35, 200] {
    for rows in [0, 1, 9, 10, 12, 13, 16, 60] {
      var fresh = copy state
      expect frame_after(edit fresh, typed, (columns, rows)).rows <= max(rows, 1)
    }
  }
}

// One interval keeps shifting, every later survey's probe is off, and one reading is lost.
fn troubled() -> App {
  hole = samples.hole(6, 24, (at, level) => {
    if (at, level) == (2, 5) { return none }
    tilt = if level == 5 { 50 * at } else { 0 }
    samples.pair(tilt + 40 * at, -tilt)
  })

  samples.opened(hole)
}

const every_key = "123456\tkjhlnpb y[]wecmz+-\r"

test "no keys take a warning, a doubt or the baseline's name off the screen" (choices: List<u8>) {
  var state = troubled()
  for choice in choices.first_items(30) {
    typed = "{Char(every_key[choice % every_key.size])}"
    screen = frame_after(edit state, typed).text()
    study = state.viewer().study
    expect screen.contains("Baseline {study.baseline_survey().name()}")
    warning = screen.lines()[warning_row]
    expect warning.starts_with("▲ 9.5–10.0 m")
    expect warning.contains("! Offset") == (state.viewer().at != study.baseline)
  }
}

// Most depths are in step, and most readings can be used.
data Row { hole: Bool, survey: u8, place: u8, a0: i16, a180: i16 }

fn Row.text(self) -> Text {
  depth = Int(@place % 16) * 500 + if @place % 7 == 6 { 130 } else { 0 }
  "{@hole},{samples.day(Int(@survey % 6) * 170)},{units.metres(depth)},{@a0},{@a180}"
}

test "any keys work on a ragged file, at any size" (
  first: Row,
  others: List<Row>,
  presses: List<(u8, u8, u8)>,
) {
  rows = Map.of(others + [first], row => (Row { ..row, a0: 0, a180: 0 }.text(), row.text()))
  var state = from_files("borehole,date,depth,a0,a180\n{rows.values().join("\n")}")
  for (choice, columns, height) in presses.first_items(20) {
    typed = "{Char(every_key[choice % every_key.size])}"
    _ = frame_after(edit state, typed, (columns % 100, height % 40))
    expect state.viewer().rows().has(state.viewer().depth)
  }

  screen = frame_after(edit state, "").text()
  expect screen.contains("Baseline {state.viewer().study.baseline_survey().name()}")

  // A zone is first unless a slip has more recent movement than every zone.
  (study, at) = (state.viewer().study, state.viewer().at)
  moves = study.slips.listed(at).map(slip => slip.layer.recent_movement(study.whole, at))
  expect screen.lines()[warning_row].starts_with("▲")
    == study.zones.any(zone => zone.layer.recent_movement(study.whole, at) >= (moves.max() else 0))
}

test "the help fits, and explains the Dam page and the levels" {
  var state = opened(sites.thick_layer())
  screen = frame_after(edit state, "?").text()
  expect screen.contains(
    each("1-6 Tab", "(also k j)", "this borehole's Map", "Unknown: may not be")
  )
}
