import ./app { App }
import ./sessions { alarm_row, lines_after, movement_after, page_down, warnings_of }
import ./sites { moved, opened, yearly }

test "a reading that can't be used is missing, and not zero" {
  recorded = each("", " ", "ERR", "NaN", "inf", "12,5", "99999", "1e999")
  pair = Pair { a0: Reading("10", 25_000), a180: Reading(recorded, 25_000) }
  expect pair.a180.raw == recorded and pair.difference() is none and pair.checksum() is none
}

test "a pair separates the tilt from the probe's offset" {
  pair = Pair { a0: Reading("+0103 ", 25_000), a180: Reading("-97.0", 25_000) }
  expect pair.difference() == 200 * 4000 and pair.checksum() == 6 * 4000
}

test "every decimal of a reading counts, whatever the constant" (sine: Sine, constant: Constant) {
  scaled = sine.abs() * constant
  digits = "{scaled / 100_000_000}.{(scaled % 100_000_000).zero_pad(8)}"
  expect Reading(if sine < 0 { "-{digits}" } else { digits }, constant).sine == sine
}

test "an error code is missing however it's written, and no other number is one" {
  (a0, a180) = each(("-9999", " -9999.0"), ("+9999", "9.999e3"))
  expect Pair(a0, a180, each(10_000, 25_000)).checksum() is none
  other = each("-999", "9998", "-9999.001")
  expect Pair(other, other, 25_000).difference() == 0
}

fn slip_then(a0: Int, a180: Int) -> App {
  opened(yearly("BH", 2022, (year, depth) => match (year, depth) {
    (2024, 20_000) => moved(60)
    (2025, 20_000) => (a0, a180)
    else => moved(0)
  }))
}

test "a logger's error code is missing, so it ends neither an alarm nor a slip" {
  code = each(-9999, 9999)
  var state = slip_then(code, code)
  lines = lines_after(edit state, "4{page_down.repeat(4)}")
  expect lines[alarm_row] == "Red 0.5–40.5 m: was +60.0 mm at 20.0 m"
  expect warnings_of(lines) == [
    "△ Watch 20.0–20.5 m: was +60.0 mm No sign of error in the checksums",
    "? Missing at 20.0 m",
    "",
  ]
  expect lines.has("20.0 {code} {code} 0 0 ? 0.0? missing")
}

test "9999 and -9999 are a tilt" {
  var state = slip_then(9999, -9999)
  expect movement_after(edit state, "") == ["Movement", "△ Watch 20.0–20.5 m: +200.0 mm"]
}

test "an error code in the middle of a zone's record is a gap, and delays its confirmation" {
  var state = opened(yearly("BH", 2021, (year, depth) => match (year, depth) {
    (2023, 20_000) => (9999, 9999)
    (_, 20_000) => moved([0, 2, 0, 4, 6][year - 2021])
    else => moved(0)
  }))

  expect movement_after(edit state, "") == ["Movement", "▲ 20.0–20.5 m: +6.0 mm, +2.0 mm/yr"]
  lines = lines_after(edit state, "5")
  expect lines.has("▲ 20.0–20.5 m: +6.0 mm, +2.0 mm/yr, confirmed 2025-01-01")
  expect lines.has("? 2023-01-01: Missing at 20.0 m")
  expect lines[alarm_row] == "Clear 0.5–40.5 m: +6.0 mm at 20.0 m"
}
