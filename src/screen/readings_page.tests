import /src/samples
import /src/sessions {
  alarm_row, body_of, body_row, cursor_row, file_after, frame_after, home, key_for, lines_after,
  to_the_foot, warning_row, warnings_of,
}
import /src/sites { moved, opened, silted, untidy, yearly }
import /src/survey { Pair, Reading }

test "readings appear as they were recorded, even those that can't be used" {
  expect body_of(file_after(untidy, key_for(:readings)))[..4] == [
    "0.5 +0050 -50.00 0 0 0 +1.0 +3.0?",
    "1.0 7 n/a 0 0 ? +2.0? missing",
    "1.5 1e2 -100 0 0 0 +2.0 +2.0",
    "1.62 9 -9 0 out of step",
  ]
}

test "the readings beside a survey's are the named baseline's, as they were recorded" {
  expect body_of(file_after(untidy, "bh" + key_for(:readings)))[..4] == [
    "0.5 0 0 0 +0050 -50.00 -1.0 -3.0?",
    "1.0 0 0 0 7 n/a ? -2.0? not in baseline",
    "1.5 0 0 0 1e2 -100 -2.0 -2.0",
    "",
  ]
}

test "a pair with an odd checksum is pointed out, and is still shown and summed" {
  text = untidy.replace("7,n/a", "100,0")
  expect file_after(text, "4").has("1.0 100 0 +100 0 0 +1.0 +3.0 odd checksum")
  expect file_after(text, "4bh").has("1.0 0 0 0 100 0 -1.0 -3.0 odd in baseline")
}

test "a long reading can be read in full, and doesn't push other rows off the screen" {
  remark = "the probe stuck at this joint twice and so we lowered it again from the top of the hole"
  lines = file_after(untidy.replace("+0050", remark), key_for(:readings))
  expect lines.join(" ").contains("A0: {remark} A180: -50.00")
  expect lines.has("1.5 1e2 -100 0 0 0 +2.0 +2.0")
}

test "a row that's too wide never shows part of a reading, or a figure without its question mark" {
  long = "x".repeat(each(20..80))
  whole: List<Text> = ["0.5", long, "-50.00", "0", "0", "?", "+2.0?"]
  line = file_after(untidy.replace("+0050", long), "j" + key_for(:readings))[body_row]
  shown = line.cut_text("…").0.words().list()
  expect not shown.is_empty()
  for column, cell in shown.first_items(whole.size) { expect cell == whole[column] }
}

test "a reading with a hidden character in it doesn't look like another reading" {
  (recorded, shown) = each(("12\u{200b}3", "12<U+200B>3"), ("\"12\n\"", "12<U+000A>"))
  line = file_after(untidy.replace("+0050", recorded), key_for(:readings))[body_row]
  expect line.starts_with("0.5 {shown} -50.00 ")
}

fn expect_shown(c: Char) {
  var hole = samples.hole(1, 1, (_, _) => samples.pair(0, 0))
  hole.surveys[0].pairs[500] = Pair { ..samples.pair(0, 0), a0: Reading("1{c}2", 25_000) }
  var state = samples.opened(hole)
  line = lines_after(edit state, key_for(:readings))[body_row]
  is_unseen = (c.is_space() and c != ' ') or unicode.is_default_ignorable(c)

  // The survey is its own baseline, so the reading is there twice.
  expect line.count(" 1<U+{Int(c).hex(4).upper_ascii()}>2 ") == 2
    or (line.count(" 1{c}2 ") == 2 and not is_unseen)
}

test "any character of a reading can be seen, as itself or by its code" (c: Char) {
  expect_shown(c)
}

test "each control character, space and mark of direction in a reading can be seen" {
  expect_shown(Char.of(u32(each(0, 0x2000) + each(0..0x100))) else panic("it's a character"))
}

test "a survey's readings under a named bottom are shown, with no Shift or Total" {
  var state = opened(silted([0, 10]), bottom: ["BH=39.5"]), other = sites.mistyped()
  expect lines_after(edit state, "4{home}{to_the_foot}")[..alarm_row].last_items(4) == [
    "39.0 0 0 0 0 0 0.0 0.0",
    "39.5 0 0 0 0 0 below the bottom",
    "40.0 0 0 0 0 0 below the bottom",
    "At 40.0 m: below the fixed bottom",
  ]

  expect lines_after(edit state, "l")[..alarm_row].last_items(2)
    == ["39.0 0 0 0 0 0 0.0 0.0", "At 39.0 m: 0.0 mm, with 0.0 mm in this interval"]
  expect lines_after(edit other, "4{home}{to_the_foot}")[cursor_row - 1]
    == "400.0 0 0 0 0 0 below the bottom"
}

test "a reading under a named bottom is never a gap, but its checksum is still judged" {
  readings = silted([0, 0]).replace("2024-01-01,39.5,0,0", "2024-01-01,39.5,+090,0")
    + "BH,2025-01-01,39.2,0,0\nBH,2025-01-01,39.5,0,0\nBH,2025-01-01,39.7,0,0\nBH,2025-01-01,40,ERR,0\n"
  var state = opened(readings, bottom: ["BH=39.5"])
  lines = lines_after(edit state, "4{to_the_foot}")
  expect lines[..cursor_row].last_items(4) == [
    "39.2 0 0 0 out of step",
    "39.5 0 0 0 +090 0 odd in baseline",
    "39.7 0 0 0 below the bottom",
    "40.0 ERR 0 0 0 below the bottom",
  ]

  expect warnings_of(lines)[1..] == ["? Out of step and unused at 39.2 m", ""]
  earlier = lines_after(edit state, "h")
  expect earlier[cursor_row - 2] == "39.5 +090 0 +90 +090 0 odd checksum"
  expect earlier[warning_row].ends_with("! Odd checksum at 39.5 m")
}

test "under a named bottom an error code is no fault, and an odd checksum is in the doubts' color" {
  readings = yearly("BH", 2022, (year, depth) => match (year, depth) {
    (2025, 39_500) => (-9999, -9999)
    (2025, 40_000) => (90, 0)
    else => moved(0)
  })

  var state = opened(readings, bottom: ["BH=39"])
  lines = lines_after(edit state, "4{to_the_foot}")
  expect lines[alarm_row] == "Clear 0.5–39.0 m: 0.0 mm at 38.5 m !"
  expect warnings_of(lines) == ["No narrow zone keeps shifting ! Odd checksum at 40.0 m", "", ""]
  expect lines[..cursor_row].last_items(3) == [
    "39.0 0 0 0 0 0 below the bottom",
    "39.5 -9999 -9999 0 0 below the bottom",
    "40.0 90 0 +90 0 0 odd checksum",
  ]

  rows = frame_after(edit state, "").runs()[..cursor_row].last_items(3)
  expect rows.map(runs => runs[0].style.color)
    == [styles.plain.color, styles.plain.color, styles.instrument.color]
}
