import /src/app { App }
import /src/samples
import /src/sessions {
  alarm_row, body_of, columns_row, lines_after, movement_after, warning_row, warnings_of,
}
import /src/sites { moved, opened_yearly }

fn slip_under_odd_pairs(third_a0: Int) -> App {
  opened_yearly(2024, (year, depth) => match (year, depth) {
    (2025, 3000 | 9000) => (200, 0)
    (2025, 15_000) => (third_a0, 0)
    (2025, 20_000) => moved(30)
    else => moved(0)
  })
}

test "odd pairs near the top don't crowd out a real slip" {
  var state = slip_under_odd_pairs(200)
  expect movement_after(edit state, "") == [
    "Movement (1 more in Findings)",
    "△ Watch 20.0–20.5 m: +30.0 mm",
    "△ Watch 3.0–3.5 m: +2.0 mm",
    "△ Watch 9.0–9.5 m: +2.0 mm",
  ]

  lines = lines_after(edit state, "5")
  expect lines[warning_row].ends_with("! Odd checksum at 3 depths, 3.0–15.0 m")
  expect body_of(lines)[..5] == [
    "Other sharp shifts: 4",
    "△ Watch 3.0–3.5 m: +2.0 mm",
    "△ Watch 9.0–9.5 m: +2.0 mm",
    "△ Watch 15.0–15.5 m: +2.0 mm",
    "△ Watch 20.0–20.5 m: +30.0 mm",
  ]
}

test "the largest slip is first, even if its pair is odd" {
  var state = slip_under_odd_pairs(4000)
  expect movement_after(edit state, "")[1..] == [
    "△ Watch 15.0–15.5 m: +40.0 mm",
    "△ Watch 20.0–20.5 m: +30.0 mm",
    "△ Watch 3.0–3.5 m: +2.0 mm",
  ]
}

fn active_under_stopped_zones() -> App {
  opened_yearly(2019, (year, depth) => match depth {
    3000 | 9000 | 15_000 => moved([0, 1, 2, 3, 3, 3, 3][year - 2019])
    30_000 => moved([0, 0, 0, 0, 2, 4, 6][year - 2019])
    else => moved(0)
  })
}

test "zones that have stopped don't crowd out an active one, whatever the baseline" {
  var state = active_under_stopped_zones()
  expect movement_after(edit state, "") == [
    "Movement (1 more in Findings)",
    "▲ 30.0–30.5 m: +6.0 mm, +2.0 mm/yr",
    "▲ 3.0–3.5 m: +3.0 mm, 0.0 mm/yr",
    "▲ 9.0–9.5 m: +3.0 mm, 0.0 mm/yr",
  ]

  expect movement_after(edit state, "b")[1..] == [
    "▲ 30.0–30.5 m: 0.0 mm, +2.0 mm/yr",
    "▲ 3.0–3.5 m: 0.0 mm, 0.0 mm/yr",
    "▲ 9.0–9.5 m: 0.0 mm, 0.0 mm/yr",
  ]
}

test "movement after the cursor's survey plays no part in the order" {
  var state = active_under_stopped_zones()
  expect movement_after(edit state, "hhh")[1..] == [
    "▲ 3.0–3.5 m: +3.0 mm, +1.0 mm/yr",
    "▲ 9.0–9.5 m: +3.0 mm, +1.0 mm/yr",
    "▲ 15.0–15.5 m: +3.0 mm, +1.0 mm/yr",
  ]
}

test "the cursor starts on the top zone and w goes down, whichever warning is first" {
  var state = active_under_stopped_zones()
  expect state.viewer().depth == 3000
  for depth in [3000, 9000, 15_000, 30_000] {
    _ = lines_after(edit state, "w")
    expect state.viewer().depth == depth
  }
}

test "a bulge's intervals don't cancel in the order" {
  var state = opened_yearly(2024, (year, depth) => match (year, depth) {
    (2025, 3000) => moved(-5)
    (2025, 20_000) => moved(3)
    (2025, 20_500) => moved(-3)
    else => moved(0)
  })

  expect movement_after(edit state, "")
    == ["Movement", "△ Bulge 20.0–21.0 m: 0.0 mm", "△ Watch 3.0–3.5 m: -5.0 mm"]
}

fn blocked_for_two_years() -> App {
  opened_yearly(2021, (year, depth) => match (year, depth) {
    (2022, 20_000) => moved(30)
    (2023 | 2024, 20_000..=40_000) => none
    else => moved(0)
  })
}

test "a slip that blocks the probe stays listed, and the gap stays uncertain" {
  var state = blocked_for_two_years()
  expect movement_after(edit state, each("h", "hh"))
    == ["Movement", "△ Watch 20.0–20.5 m: was +30.0 mm"]

  lines = lines_after(edit state, "5")
  expect body_of(lines)[..2]
    == ["Other sharp shifts: 1", "△ Watch 20.0–20.5 m: was +30.0 mm, last read 2022-01-01"]
  expect lines.any(line => line.starts_with("At 0.5 m: 0.0? mm"))
}

test "a slip isn't listed before it's seen, once it's read again, or against its own survey" {
  var state = blocked_for_two_years()
  expect lines_after(edit state, each("hhhh5", "5", "hhhbll5")).all(line => not line.contains("△"))
}

test "a slip that's only partly read again is kept beside the new one" {
  var state = opened_yearly(2023, (year, depth) => match (year, depth) {
    (2024, 20_000 | 20_500) => moved(10)
    (2025, 20_000) => moved(12)
    (2025, 20_500..=40_000) => none
    else => moved(0)
  })

  expect movement_after(edit state, "")
    == ["Movement", "△ Watch 20.0–21.0 m: was +20.0 mm", "△ Watch 20.0–20.5 m: +12.0 mm"]
}

test "kept slips go by their tops and then their age, and two part readings don't end one" {
  var state = opened_yearly(2021, (year, depth) => match (year, depth) {
    (2022, 20_000..=21_500) | (2023, 20_000..=21_000) | (2024, 20_500) => moved(10)
    (2025, 21_500) => moved(0)
    (2023..=2025, 20_000..=21_500) => none
    else => moved(0)
  })

  expect body_of(lines_after(edit state, "5"))[..4] == [
    "Other sharp shifts: 3",
    "△ Watch 20.0–22.0 m: was +40.0 mm, last read 2022-01-01",
    "△ Watch 20.0–21.5 m: was +30.0 mm, last read 2023-01-01",
    "△ Watch 20.5–21.0 m: was +10.0 mm, last read 2024-01-01",
  ]
}

test "a kept bulge is still called one, and has a doubt beside it if its survey was suspect" {
  var state = opened_yearly(2022, (year, depth) => match (year, depth) {
    (2023, 20_000) => (1000, 0)
    (2023, 20_500) => (0, 1000)
    (2024 | 2025, 20_000..=40_000) => none
    else => moved(0)
  })

  expect lines_after(edit state, "")[warning_row]
    == "△ Bulge 20.0–21.0 m: was 0.0 mm ! 1 other survey is suspect"
}

test "an odd pair doesn't cancel the sound slip beside it" {
  var state = opened_yearly(2024, (year, depth) => match (year, depth) {
    (2025, 20_000) => (1000, 0)
    (2025, 20_500) => moved(-10)
    else => moved(0)
  })

  expect movement_after(edit state, "")[1..]
    == ["△ Watch 20.0–20.5 m: +10.0 mm", "△ Watch 20.5–21.0 m: -10.0 mm"]
}

fn heading(title: Str, lines: Int) -> Text {
  if lines <= 3 { " {title} ─" } else { " {title} ({lines - 3} more in Findings) ─" }
}

test "any mix of zones, slips and kept slips is shown or counted" {
  (zones, slips, kept) = (each(0..=4), each(0..=4), each(0..=4))
  hole = samples.hole(4, 60, (at, level) => {
    place = level / 5
    if level % 5 != 2 or place >= zones + slips + kept { return samples.pair(0, 0) }
    if place >= zones + slips and at == 3 { return none }
    tilt = if place < zones { 50 * at } else if at >= 2 { 500 } else { 0 }
    samples.pair(tilt, -tilt)
  })

  var state = samples.opened(hole)
  lines = lines_after(edit state, "")
  expect lines[columns_row].contains(heading("Movement", zones + slips + kept))
  expect warnings_of(lines).count(line => line.starts_with("▲") or line.starts_with("△"))
    == min(zones + slips + kept, 3)
}

type Trouble = offset | drift | odd_pair | odd_baseline | missing | out_of_step

test "any mix of doubts and gaps is shown or counted" {
  var troubles = List<Trouble>()
  for trouble in Trouble.all {
    if each(false, true) { troubles.push(trouble) }
  }

  var hole = samples.hole(2, 30, (at, level) => {
    offset = if troubles.has(:offset) { 20 } else { 0 }
    drift = if troubles.has(:drift) { 6 * (level / 10 - 1) } else { 0 }
    samples.pair(at * (offset + drift), 0)
  })

  if troubles.has(:odd_pair) { hole.surveys[1].pairs[7000] = samples.pair(50, 50) }
  if troubles.has(:odd_baseline) { hole.surveys[0].pairs[7000] = samples.pair(50, 50) }
  if troubles.has(:missing) { _ = hole.surveys[1].pairs.swap_remove(8000) }
  if troubles.has(:out_of_step) { hole.surveys[1].pairs[8100] = samples.pair(10, 0) }

  // With no doubt, the all-clear takes a line.
  count = troubles.size + Int(troubles.all(trouble => trouble is :missing | :out_of_step))
  var state = samples.opened(hole)
  lines = sessions.frame_after(edit state, "").text().lines()
  expect lines[columns_row].contains(heading("Instrument", count))
  expect warnings_of(lines).count(line => line.trim_end().char_count() > 40) == min(count, 3)
}

test "three checksums in a row are odd only if each is over the tolerance" {
  (middle, verdict) =
    each((10, "No sign of error in the checksums"), (11, "! Odd checksum at 3 depths, 20.0–21.0 m"))
  var state = opened_yearly(2024, (year, depth) => match (year, depth) {
    (2025, 20_000 | 21_000) => (11, 0)
    (2025, 20_500) => (middle, 0)
    else => moved(0)
  })

  expect lines_after(edit state, "")[warning_row].ends_with(verdict)
}

// 20.0 and 20.5 each slip 30 mm in 2025. The next day's survey reads just `first` to `last`.
fn spot_checked(first: Int, last: Int, millimetres: Int) -> Text {
  sites.yearly(
    "BH",
    2021,
    (year, depth) => moved(if year == 2025 and depth is 20_000 | 20_500 { 30 } else { 0 }),
  )
    + sites.survey("BH", "2025-01-02", depth => {
      if depth < first or depth > last { return none }
      moved(if depth is 20_000 | 20_500 { millimetres } else { 0 })
    })
}

test "a spot check that confirms a slip lists it once, with its own figure" {
  (first, last, shift) = each((19_500, 21_000, 30), (20_000, 20_500, 35))
  var state = sites.opened(spot_checked(first, last, shift))
  expect movement_after(edit state, "") == ["Movement", "△ Watch 20.0–21.0 m: +{2 * shift}.0 mm"]
}

test "a spot check's slip is kept like any other" {
  blocked = sites.survey("BH", "2025-02-01", depth => if depth > 19_500 { none } else { moved(0) })
  var state = sites.opened(spot_checked(20_000, 20_500, 35) + blocked)
  expect movement_after(edit state, "") == ["Movement", "△ Watch 20.0–21.0 m: was +70.0 mm"]
  expect lines_after(edit state, "5").has("△ Watch 20.0–21.0 m: was +70.0 mm, last read 2025-01-02")
}

test "a spot check that finds the layer back in place ends the slip" {
  var state = sites.opened(spot_checked(20_000, 20_500, 0))
  expect movement_after(edit state, "") == ["Movement", "Too few readings to judge 78 depths"]
}

fn slip_then(a0: Int, a180: Int) -> App {
  sites.opened(sites.yearly("BH", 2022, (year, depth) => match (year, depth) {
    (2024, 20_000) => moved(60)
    (2025, 20_000) => (a0, a180)
    else => moved(0)
  }))
}

test "a logger's error code is missing, so it ends neither an alarm nor a slip" {
  code = each(-9999, 9999)
  var state = slip_then(code, code)
  lines = lines_after(edit state, "4{sessions.page_down.repeat(4)}")
  expect lines[alarm_row] == "Red 0.5–40.5 m: was +60.0 mm at 20.0 m"
  expect warnings_of(lines) == [
    "△ Watch 20.0–20.5 m: was +60.0 mm No sign of error in the checksums",
    "? Missing at 20.0 m",
    "",
  ]
  expect lines.has("20.0 {code} {code} 0 0 ? 0.0? missing")
}

test "9999 and -9999 are a tilt" {
  var state = slip_then(9999, -9999)
  expect movement_after(edit state, "") == ["Movement", "△ Watch 20.0–20.5 m: +200.0 mm"]
}
