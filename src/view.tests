import unicode
import ./demo
import ./samples
import ./sessions {
  body_of, body_row, demo_after, file_after, frame_after, heading_row, home, key_for, lines_after,
  page_down, page_of, page_row, warning_row,
}
import ./sites { from_files, untidy }
import ./survey { Pair, Reading }
import ./warning

test "every page names the baseline, and shows a doubt beside a movement warning" {
  screen = demo_after(key_for(each(Page.all)))
  expect screen.lines()[heading_row].contains("Baseline 2019-01-")
  expect screen.lines().any(line => line.starts_with("▲ 22.0–23.5 m") and line.contains("! Offset"))
}

test "readings appear as they were recorded, even those that can't be used" {
  expect body_of(file_after(untidy, key_for(:readings)))[..4] == [
    "0.5 +0050 -50.00 0 0 0 +1.0 +3.0?",
    "1.0 7 n/a 0 0 ? +2.0? missing",
    "1.5 1e2 -100 0 0 0 +2.0 +2.0",
    "1.62 9 -9 0 out of step",
  ]
}

test "the readings beside a survey's are the named baseline's, as they were recorded" {
  expect body_of(file_after(untidy, "bh" + key_for(:readings)))[..4] == [
    "0.5 0 0 0 +0050 -50.00 -1.0 -3.0?",
    "1.0 0 0 0 7 n/a ? -2.0? not in baseline",
    "1.5 0 0 0 1e2 -100 -2.0 -2.0",
    "",
  ]
}

test "a pair with an odd checksum is pointed out, and is still shown and summed" {
  text = untidy.replace("7,n/a", "100,0")
  expect file_after(text, "4").has("1.0 100 0 +100 0 0 +1.0 +3.0 odd checksum")
  expect file_after(text, "4bh").has("1.0 0 0 0 100 0 -1.0 -3.0 odd in baseline")
}

test "the cursor says why a displacement is uncertain" {
  expect file_after(untidy, "k")
    .has("At 0.5 m: +3.0? mm, uncertain: this survey has a gap at 1.0 m")
  expect file_after(untidy, "bh")
    .has("At 0.5 m: -3.0? mm, uncertain: the baseline has a gap at 1.0 m")
  expect file_after(untidy, "jj").has("At 1.5 m: +2.0 mm, with +2.0 mm in this interval")
}

test "the cursor leaves a depth that's out of step when the survey changes" {
  expect file_after(untidy, page_down).has("At 1.62 m: out of step with the other depths")
  expect file_after(untidy, page_down + home).has("At 1.5 m: 0.0 mm, with 0.0 mm in this interval")
}

test "each borehole keeps its own place and baseline" {
  expect demo_after("hbn").lines()[heading_row].contains("(32/32) Baseline 2019-01-")
  expect demo_after("hbnp").lines()[heading_row].contains("(31/32) Baseline 2026-07-")
  expect demo_after("p").starts_with("Toe (3/3)")
}

test "the map never shades a cell that's summed through a gap" {
  expect body_of(file_after(untidy, "j"))[..4] == [
    "0.5 ···········???????????",
    "1.0 ···········???????????",
    "1.5 ···········▒▒▒▒▒▒▒▒▒▒▒",
    "╵2025-01-01╵2026-01-01",
  ]
}

test "the zoomed map has the figures, and one interval's shift doesn't depend on a gap below" {
  expect body_of(file_after(untidy, "z"))[..3] == ["0.5 0.0 +3.0?", "1.0 0.0 +2.0?", "1.5 0.0 +2.0"]
  expect body_of(file_after(untidy, "zm"))[..3] == ["0.5 0.0 +1.0", "1.0 0.0 ?", "1.5 0.0 +2.0"]
}

test "the map marks zones and suspect surveys" {
  lines = file_after(demo.readings(), "m")
  expect lines[page_row] == "B ! ! !"
  shaded = body_of(lines)[..12].filter(line => line.contains("▒"))
  expect not shaded.is_empty() and shaded.all(line => line.contains("▲"))
}

test "the scale can be narrowed, and widened until everything fits" {
  expect demo_after("-").contains("+50 mm") and demo_after("++").contains("+10 mm")
}

test "surveys are overlaid one at a time or by year, and taken off again" {
  expect demo_after("2h l").contains("a 2026-07-") and demo_after("2").contains("*! 2026-10-")
  expect demo_after("2y").contains("a 2019-10-") and demo_after("2y").contains("h! 2026-10-")
  expect not demo_after("2h  l").contains("2026-07-") and not demo_after("2yc").contains("2019-10-")
}

test "a profile is drawn in question marks above a gap" {
  chart = page_of(file_after(untidy, "2"))
  expect chart[0].starts_with("0.5 │ ?") and chart[1].starts_with("1.0 │ ?")
  expect chart[2].contains("⣀")
}

test "a bracket follows the cursor until it's closed" {
  expect demo_after("k[jj").contains("Bracket 21.5–23.0 m")
  expect demo_after("jj[kkk]kk").contains("Bracket 21.5–23.5 m")
  expect not demo_after("[j]c").contains("Bracket")
}

test "w brackets each zone in turn" {
  expect demo_after("pw").contains("Bracket 5.5–7.0 m")
  expect demo_after("pww").contains("Bracket 17.5–19.0 m")
  expect demo_after("pwww").contains("Bracket 5.5–7.0 m")
}

test "a bracket's rates are uncertain only if there's a gap inside it" {
  expect file_after(untidy, "3[]").has("Latest +1.0 mm/yr Past year +1.0 mm/yr Overall +1.0 mm/yr")
  expect file_after(untidy, "3[jj]").has("Bracket 0.5–2.0 m: +3.0? mm, +3.0? mm/yr")
  expect file_after(untidy, "3j").has("Latest unknown Past year unknown Overall unknown")
}

test "the past year starts at last year's survey, though that's a little under a year ago" {
  expect demo_after("3").contains("363 days from 2025-10-23")
}

test "the findings cover every survey" {
  screen = demo_after("5")
  expect screen.contains("Narrow zones that have kept shifting: 1")
  expect screen.contains("! 2024-10-11: Checksums drift +29")  // 27 of drift, and some noise.
  expect screen.contains("? 2023-04-06: Missing at 11.0 and 11.5 m")
}

test "e visits each suspect survey in turn" {
  expect demo_after("e").contains("(10/32)") and demo_after("ee").contains("(24/32)")
}

test "? opens the help, and Esc closes it" {
  expect demo_after("?").contains("choose a page")
  expect not demo_after("?\x1b").contains("choose a page")
}

test "every page can be drawn at any size, even for a single reading" {
  state = from_files(each(untidy, "borehole,date,depth,a0,a180\nA,2025-01-01,0,,"))
  typed = key_for(each(Page.all)) + each("", "z[y")
  for columns in [0, 1, 10, 11, 34, 35, 200] {
    for rows in [0, 1, 9, 10, 12, 13, 16, 60] {
      var fresh = copy state
      expect frame_after(edit fresh, typed, (columns, rows)).rows <= max(rows, 1)
    }
  }
}

// One interval keeps shifting, every later survey's probe is off, and one reading is lost.
fn troubled() -> App {
  hole = samples.hole(6, 24, (at, level) => {
    if (at, level) == (2, 5) { return none }
    tilt = if level == 5 { 50 * at } else { 0 }
    samples.pair(tilt + 40 * at, -tilt)
  })

  samples.opened(hole)
}

const every_key = "123456\tkjhlnpb y[]wecmz+-\r"

test "no keys take a warning, a doubt or the baseline's name off the screen" (choices: List<u8>) {
  var state = troubled()
  for choice in choices.first_items(30) {
    typed = "{Char(every_key[choice % every_key.size])}"
    screen = frame_after(edit state, typed).text()
    study = state.viewer().study
    expect screen.contains("Baseline {study.baseline_survey().name()}")
    warning = screen.lines()[warning_row]
    expect warning.starts_with("▲ 9.5–10.0 m")
    expect warning.contains("! Offset") == (state.viewer().at != study.baseline)
  }
}

test "a long reading can be read in full, and doesn't push other rows off the screen" {
  remark = "the probe stuck at this joint twice and so we lowered it again from the top of the hole"
  lines = file_after(untidy.replace("+0050", remark), key_for(:readings))
  expect lines.join(" ").contains("A0: {remark} A180: -50.00")
  expect lines.has("1.5 1e2 -100 0 0 0 +2.0 +2.0")
}

test "a row that's too wide never shows part of a reading, or a figure without its question mark" {
  long = "x".repeat(each(20..80))
  whole: List<Text> = ["0.5", long, "-50.00", "0", "0", "?", "+2.0?"]
  line = file_after(untidy.replace("+0050", long), "j" + key_for(:readings))[body_row]
  shown = line.cut_text("…").0.words().list()
  expect not shown.is_empty()
  for column, cell in shown.first_items(whole.size) { expect cell == whole[column] }
}

test "warnings that don't fit are counted, and the findings scroll" {
  hole = samples.hole(30, 60, (at, level) => {
    tilt = if level % 12 == 6 { 50 * at } else { 0 }
    samples.pair(tilt + 20 * at, -tilt)
  })

  var state = samples.opened(hole)
  screen = frame_after(edit state, "5").text()
  expect screen.contains("Movement (2 more in Findings)") and screen.count("confirmed") == 5
  expect not screen.contains("Gaps in")
  expect frame_after(edit state, page_down.repeat(3)).text().contains("Gaps in")
}

test "a borehole isn't called still before there are enough surveys to tell" {
  expect file_after(untidy, "").any(line => line.starts_with("Too few surveys"))
  expect demo_after("n").contains("No narrow zone keeps shifting")
}

type Fault = offset | drift | stray_at_slip | stray_in_baseline

test "no kind of doubt takes away the warning of a sudden slip" {
  fault = each(Fault.all)
  hole = samples.hole(2, 21, (at, level) => {
    tilt = if (at, level) == (1, 5) { 900 } else { 0 }
    error = match (fault, at, level) {
      (:offset, 1, _) | (:stray_at_slip, 1, 5) | (:stray_in_baseline, 0, 5) => 20
      (:drift, 1, _) => level - 10
      else => 0
    }

    samples.pair(tilt + error, error - tilt)
  })

  var state = samples.opened(hole)
  for shown in Page.all {
    lines = frame_after(edit state, key_for(shown)).text().lines()
    expect lines[warning_row].starts_with("△ Watch 8.0–8.5 m: +18.0 mm ")
      and lines[warning_row].contains(" ! ")
    expect lines.has("△ Watch 8.0–8.5 m: +18.0 mm") == (shown == :findings)
  }
}

test "a row of the map is uncertain if any of the depths that share it is" {
  gap = each(6, 7, 8)
  hole = samples.hole(2, 39, (at, level) => {
    if (at, level) == (1, gap) { none } else { samples.pair(0, 0) }
  })

  // Three levels share each of 13 rows, so the gap is in the third row from the bottom.
  var state = samples.opened(hole)
  for row, line in body_of(frame_after(edit state, "").text().lines())[..13] {
    expect line.contains("?") == (row <= 10)
  }

  for row, line in body_of(frame_after(edit state, "m").text().lines())[..13] {
    expect line.contains("?") == (row == 10)
  }
}

// One interval moves by 1, 3 and 5 mm, in 100 days each.
fn speeding_up(baseline: Size) -> App {
  hole = samples.hole(4, 1, (at, _) => samples.pair(50 * at * at, -50 * at * at))
  samples.opened(hole, baseline)
}

test "the overall rate runs between the named baseline and this survey, either way round" {
  var state = speeding_up(baseline: 2)
  expect frame_after(edit state, "3").text().contains("Overall +18.3 mm/yr")
  expect frame_after(edit state, "h").text().contains("Overall unknown")
  expect frame_after(edit state, "h").text().contains("Overall +11.0 mm/yr")
}

test "the rate's chart passes through zero at the named baseline" {
  var state = speeding_up(baseline: 2)
  chart = body_of(frame_after(edit state, "3h").text().lines())[..11].map(line => line.trim())
  expect chart[0].starts_with("+5 mm") and chart[10].starts_with("-5")
  expect chart[5].starts_with("0 ") and chart[5].contains("+")
}

test "a crowded map and a narrow warning never cut off a question mark" {
  hole = samples.hole(20, 13, (at, level) => {
    tilt = if level is 5 | 6 { 500 * at } else { 0 }
    if (at, level) == (19, 5) { none } else { samples.pair(tilt, -tilt) }
  })

  var state = samples.opened(hole)
  expect lines_after(edit state, "z")[body_row].ends_with(" +340.0 +360.0 +190.0?")
  for columns in 30..=80 {
    warning = frame_after(edit state, "", (columns, 24)).text().lines()[warning_row]
    expect warning.starts_with("▲") and warning.count("+") == warning.count("?")
  }
}

test "a zone is marked on the depth axis and dated in the findings, whichever surveys are suspect" {
  hole = samples.hole(5, 39, (at, level) => {
    tilt = if level == 7 { 50 * at } else { 0 }
    stray = if level == 30 { 100 } else { 0 }
    samples.pair(stray + tilt, stray - tilt)
  })

  var state = samples.opened(hole, each(0..5))
  for shown in [Page.map, :profiles] {
    marked = lines_after(edit state, key_for(shown)).filter(line => line.contains(" ▲"))
    expect marked.size == 1 and marked[0].starts_with("16.0 ▲")
  }

  expect lines_after(edit state, "5")[body_row].ends_with("confirmed {samples.day(300)}")
}

test "readings that fall out of step part-way down don't move the fixed bottom up" {
  var text = "borehole,date,depth,a0,a180\n"
  for depth in ["0.5", "1.0", "1.5", "2.3", "2.8"] {
    text.add("A,2025-01-01,{depth},0,0\n")
    text.add("A,2026-01-01,{depth},{if depth == "2.3" { "900,-900" } else { "0,0" }}\n")
  }

  expect file_after(text, "").any(line => line.starts_with("At 0.5 m: 0.0? mm, uncertain"))
}

test "a warning whose rate starts at a suspect survey has that doubt beside it" {
  hole = samples.hole(9, 21, (at, level) => {
    tilt = if level == 5 { 50 * at } else { 0 }
    samples.pair(tilt + if (at, level) == (4, 5) { 400 } else { 0 }, -tilt)
  })

  var state = samples.opened(hole)
  expect lines_after(edit state, "")[warning_row]
    == "▲ 8.0–8.5 m: +8.0 mm, 0.0 mm/yr ! Rate starts at suspect 2021-02-04"
}

test "a zone that a faulty probe made isn't given the all-clear once the probe is mended" {
  hole =
    samples.hole(10, 21, (at, level) => samples.pair(if at < 5 { 20 * at * level } else { 0 }, 0))
  var state = samples.opened(hole)
  warning = lines_after(edit state, "")[warning_row]
  expect warning.starts_with("▲") and warning.ends_with("! 4 other surveys are suspect")
}

test "wherever the cursor and the baseline are, a faulty survey puts a doubt beside the warning" {
  faulty = each(0..6)
  hole = samples.hole(6, 9, (at, level) => {
    tilt = if level == 5 { 50 * at } else { 0 }
    samples.pair(tilt + if (at, level) == (faulty, 2) { 40 } else { 0 }, -tilt)
  })

  baseline = each(0..6)
  var state = samples.opened(hole, baseline)
  for at in 0..6 {
    state.viewer().go_to(at)
    warning = lines_after(edit state, "")[warning_row]
    expect warning.starts_with("▲")

    // Four surveys back is the last that's about a year older.
    expect warning.cut_text(" ! ").1
      == if faulty == at {
        "Odd checksum at 3.5 m"
      } else if faulty == baseline {
        "The baseline itself is suspect"
      } else if faulty == max(at - 4, 0) {
        "Rate starts at suspect {samples.day(100 * faulty)}"
      } else {
        "1 other survey is suspect"
      }
  }
}

test "a hole that the probe can no longer get down isn't called still" {
  (tilt, verdict) =
    each((0, "Too few readings to judge 11 depths"), (2000, "△ Watch 5.5–6.0 m: was +40.0 mm"))
  hole = samples.hole(6, 21, (at, level) => match (at, level) {
    (4, 10) => samples.pair(tilt, -tilt)
    (5, 0..=10) => none
    else => samples.pair(0, 0)
  })

  var state = samples.opened(hole)
  expect lines_after(edit state, "")[warning_row].starts_with(verdict)
}

test "checksums aren't called sound when a survey or its baseline has none" {
  hole = samples.hole(2, 3, (at, _) => if at == 1 { none } else { samples.pair(0, 0) })
  var state = samples.opened(hole)
  expect lines_after(edit state, each("", "bh"))[warning_row].ends_with("No checksums to compare")
}

test "each all-clear is given just when there are the readings for it" (luck: [[u8; 2]; 5]) {
  hole = samples.hole(5, 2, (at, level) => if luck[at][level] % 4 == 1 {
    none
  } else {
    samples.pair(0, 0)
  })

  var state = samples.opened(hole)
  verdicts = lines_after(edit state, "")[warning_row]
  expect verdicts.starts_with("No narrow zone") == hole.depths.all(depth => {
    hole.surveys[4].pairs.has(depth) and hole.surveys.count(found => found.pairs.has(depth)) >= 4
  })

  expect verdicts.contains("No sign of error") == [0, 4].all(at => hole.surveys[at].pairs.size > 0)
}

test "a reading with a hidden character in it doesn't look like another reading" {
  (recorded, shown) = each(("12\u{200b}3", "12<U+200B>3"), ("\"12\n\"", "12<U+000A>"))
  line = file_after(untidy.replace("+0050", recorded), key_for(:readings))[body_row]
  expect line.starts_with("0.5 {shown} -50.00 ")
}

fn expect_shown(c: Char) {
  var hole = samples.hole(1, 1, (_, _) => samples.pair(0, 0))
  hole.surveys[0].pairs[500] = Pair { ..samples.pair(0, 0), a0: Reading("1{c}2", 25_000) }
  var state = samples.opened(hole)
  line = lines_after(edit state, key_for(:readings))[body_row]
  is_unseen = (c.is_space() and c != ' ') or unicode.is_default_ignorable(c)

  // The survey is its own baseline, so the reading is there twice.
  expect line.count(" 1<U+{Int(c).hex(4).upper_ascii()}>2 ") == 2
    or (line.count(" 1{c}2 ") == 2 and not is_unseen)
}

test "any character of a reading can be seen, as itself or by its code" (c: Char) {
  expect_shown(c)
}

test "so can each control character, space and mark of direction" {
  expect_shown(Char.of(u32(each(0, 0x2000) + each(0..0x100))) else panic("it's a character"))
}

test "a bulge is named in the findings as well as in the warnings" {
  hole = samples.hole(4, 21, (at, level) => {
    tilt = 50 * at * (Int(level == 5) - Int(level == 6))
    samples.pair(tilt, -tilt)
  })

  var state = samples.opened(hole)
  expect frame_after(edit state, "5").text().count("▲ Bulge 7.5–8.5 m: 0.0 mm, 0.0 mm/yr") == 2
}

// Most depths are in step, and most readings can be used.
data Row { hole: Bool, survey: u8, place: u8, a0: i16, a180: i16 }

fn Row.text(self) -> Text {
  depth = Int(@place % 16) * 500 + if @place % 7 == 6 { 130 } else { 0 }
  "{@hole},{samples.day(Int(@survey % 6) * 170)},{units.metres(depth)},{@a0},{@a180}"
}

test "any keys work on a ragged file, at any size" (
  first: Row,
  others: List<Row>,
  presses: List<(u8, u8, u8)>,
) {
  rows = Map.of(others + [first], row => (Row { ..row, a0: 0, a180: 0 }.text(), row.text()))
  var state = from_files("borehole,date,depth,a0,a180\n{rows.values().join("\n")}")
  for (choice, columns, height) in presses.first_items(20) {
    typed = "{Char(every_key[choice % every_key.size])}"
    _ = frame_after(edit state, typed, (columns % 100, height % 40))
    expect state.viewer().rows().has(state.viewer().depth)
  }

  screen = frame_after(edit state, "").text()
  expect screen.contains("Baseline {state.viewer().study.baseline_survey().name()}")

  // A zone is first unless a slip has more recent movement than every zone.
  (study, at) = (state.viewer().study, state.viewer().at)
  moves =
    warning.slips(study.value, at).map(slip => slip.layer.recent_movement(study.hole.value, at))
  expect screen.lines()[warning_row].starts_with("▲") == study.zones.any(
    zone => zone.layer.recent_movement(study.hole.value, at) >= (moves.max() else 0)
  )
}
