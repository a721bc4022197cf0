import /src/app { Page }
import /src/samples
import /src/sessions {
  columns_row, demo_after, file_after, frame_after, key_for, lines_after, warning_row, warnings_of,
}
import /src/sites { untidy }

fn heading(title: Str, lines: Int) -> Text {
  if lines <= 3 { " {title} ─" } else { " {title} ({lines - 3} more in Findings) ─" }
}

test "any mix of zones, slips and kept slips is shown or counted" {
  (zones, slips, kept) = (each(0..=4), each(0..=4), each(0..=4))
  hole = samples.hole(4, 60, (at, level) => {
    place = level / 5
    if level % 5 != 2 or place >= zones + slips + kept { return samples.pair(0, 0) }
    if place >= zones + slips and at == 3 { return none }
    tilt = if place < zones { 50 * at } else if at >= 2 { 500 } else { 0 }
    samples.pair(tilt, -tilt)
  })

  var state = samples.opened(hole)
  lines = lines_after(edit state, "")
  expect lines[columns_row].contains(heading("Movement", zones + slips + kept))
  expect warnings_of(lines).count(line => line.starts_with("▲") or line.starts_with("△"))
    == min(zones + slips + kept, 3)
}

type Trouble = offset | drift | odd_pair | odd_baseline | missing | out_of_step

test "any mix of doubts and gaps is shown or counted" {
  var troubles = List<Trouble>()
  for trouble in Trouble.all {
    if each(false, true) { troubles.push(trouble) }
  }

  var hole = samples.hole(2, 30, (at, level) => {
    offset = if troubles.has(:offset) { 20 } else { 0 }
    drift = if troubles.has(:drift) { 6 * (level / 10 - 1) } else { 0 }
    samples.pair(at * (offset + drift), 0)
  })

  if troubles.has(:odd_pair) { hole.surveys[1].pairs[7000] = samples.pair(50, 50) }
  if troubles.has(:odd_baseline) { hole.surveys[0].pairs[7000] = samples.pair(50, 50) }
  if troubles.has(:missing) { _ = hole.surveys[1].pairs.swap_remove(8000) }
  if troubles.has(:out_of_step) { hole.surveys[1].pairs[8100] = samples.pair(10, 0) }

  // With no doubt, the all-clear takes a line.
  count = troubles.size + Int(troubles.all(trouble => trouble is :missing | :out_of_step))
  var state = samples.opened(hole)
  lines = frame_after(edit state, "").text().lines()
  expect lines[columns_row].contains(heading("Instrument", count))
  expect warnings_of(lines).count(line => line.trim_end().char_count() > 40) == min(count, 3)
}

test "a borehole isn't called still before there are enough surveys to tell" {
  expect file_after(untidy, "").any(line => line.starts_with("Too few surveys"))
  expect demo_after("n").contains("No narrow zone keeps shifting")
}

test "a hole that the probe can no longer get down isn't called still" {
  (tilt, verdict) =
    each((0, "Too few readings to judge 11 depths"), (2000, "△ Watch 5.5–6.0 m: was +40.0 mm"))
  hole = samples.hole(6, 21, (at, level) => match (at, level) {
    (4, 10) => samples.pair(tilt, -tilt)
    (5, 0..=10) => none
    else => samples.pair(0, 0)
  })

  var state = samples.opened(hole)
  expect lines_after(edit state, "")[warning_row].starts_with(verdict)
}

test "checksums aren't called sound when a survey or its baseline has none" {
  hole = samples.hole(2, 3, (at, _) => if at == 1 { none } else { samples.pair(0, 0) })
  var state = samples.opened(hole)
  expect lines_after(edit state, each("", "bh"))[warning_row].ends_with("No checksums to compare")
}

test "each all-clear is given just when there are the readings for it" (luck: [[u8; 2]; 5]) {
  hole = samples.hole(5, 2, (at, level) => if luck[at][level] % 4 == 1 {
    none
  } else {
    samples.pair(0, 0)
  })

  var state = samples.opened(hole)
  verdicts = lines_after(edit state, "")[warning_row]
  expect verdicts.starts_with("No narrow zone") == hole.depths.all(depth => {
    hole.surveys[4].pairs.has(depth) and hole.surveys.count(found => found.pairs.has(depth)) >= 4
  })

  expect verdicts.contains("No sign of error") == [0, 4].all(at => hole.surveys[at].pairs.size > 0)
}

type Fault = offset | drift | stray_at_slip | stray_in_baseline

test "no kind of doubt takes away the warning of a sudden slip" {
  fault = each(Fault.all)
  hole = samples.hole(2, 21, (at, level) => {
    tilt = if (at, level) == (1, 5) { 900 } else { 0 }
    error = match (fault, at, level) {
      (:offset, 1, _) | (:stray_at_slip, 1, 5) | (:stray_in_baseline, 0, 5) => 20
      (:drift, 1, _) => level - 10
      else => 0
    }

    samples.pair(tilt + error, error - tilt)
  })

  var state = samples.opened(hole)
  for shown in Page.all {
    lines = frame_after(edit state, key_for(shown)).text().lines()
    expect lines[warning_row].starts_with("△ Watch 8.0–8.5 m: +18.0 mm ")
      and lines[warning_row].contains(" ! ")
    expect lines.has("△ Watch 8.0–8.5 m: +18.0 mm") == (shown == :findings)
  }
}

test "a warning whose rate starts at a suspect survey has that doubt beside it" {
  hole = samples.hole(9, 21, (at, level) => {
    tilt = if level == 5 { 50 * at } else { 0 }
    samples.pair(tilt + if (at, level) == (4, 5) { 400 } else { 0 }, -tilt)
  })

  var state = samples.opened(hole)
  expect lines_after(edit state, "")[warning_row]
    == "▲ 8.0–8.5 m: +8.0 mm, 0.0 mm/yr ! Rate starts at suspect 2021-02-04"
}

test "a zone that a faulty probe made isn't given the all-clear once the probe is mended" {
  hole =
    samples.hole(10, 21, (at, level) => samples.pair(if at < 5 { 20 * at * level } else { 0 }, 0))
  var state = samples.opened(hole)
  warning = lines_after(edit state, "")[warning_row]
  expect warning.starts_with("▲") and warning.ends_with("! 4 other surveys are suspect")
}

test "wherever the cursor and the baseline are, a faulty survey puts a doubt beside the warning" {
  faulty = each(0..6)
  hole = samples.hole(6, 9, (at, level) => {
    tilt = if level == 5 { 50 * at } else { 0 }
    samples.pair(tilt + if (at, level) == (faulty, 2) { 40 } else { 0 }, -tilt)
  })

  baseline = each(0..6)
  var state = samples.opened(hole, baseline)
  for at in 0..6 {
    state.viewer().go_to(at)
    warning = lines_after(edit state, "")[warning_row]
    expect warning.starts_with("▲")

    // Four surveys back is the last that's about a year older.
    expect warning.cut_text(" ! ").1
      == if faulty == at {
        "Odd checksum at 3.5 m"
      } else if faulty == baseline {
        "The baseline itself is suspect"
      } else if faulty == max(at - 4, 0) {
        "Rate starts at suspect {samples.day(100 * faulty)}"
      } else {
        "1 other survey is suspect"
      }
  }
}
