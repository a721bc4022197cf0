import random
import ./app { App }
import ./samples { survey_at }
import ./sessions {
  alarm_after, columns_row, cursor_row, frame_after, lines_after, movement_after, page_down,
  page_of, page_row, warning_row, warnings_of,
}
import ./sites { moved, opened, silted, survey, yearly }

fn ended(choices: [Text]) -> List<Borehole> {
  var holes: List<Borehole> = [
    Borehole("A", [survey_at([500, 1000, 1500])]),
    Borehole("B=2", [survey_at([1_999_250, 1_999_500, 2_000_000])]),
  ]

  apply(edit holes, choices)
  holes
}

test "a borehole ends at the named foot and keeps its readings, and the other is left alone" {
  holes = ended([each("A=1.5", "A=1.500", "A= 1.5")])
  expect holes[0].depths == [1000, 500] and holes[0].fixed_bottom() == 1500
  expect holes[0].is_bottom_named and holes[0].surveys == ended([])[0].surveys
  expect not holes[1].is_bottom_named and holes[1] == ended([])[1]
}

test "the last choice counts, whichever is deeper" {
  expect ended(["A=2", "A=1"])[0].depths == [500]
  expect ended(["A=1", "B=2=1999.5", "A=2"])[0].depths == [1500, 1000, 500]
}

test "the bottom may be deeper than any reading can be, and a name may have an =" {
  hole = ended(["B=2=2000.25"])[1]
  expect hole.is_bottom_named and hole.depths == ended([])[1].depths
}

test "anything but an interval's foot is refused, even if a later choice would replace it" {
  metres = each("", "deep", "0", "0.5", "1.2", "1.5001", "2.5", "-1", "1e99", "NaN", "9".repeat(30))
  expect ended(["A={metres}", "A=1"]) fails :no_foot("A", _)
}

expect ended(["1.5"]) fails :no_equals("1.5")
expect ended(["C=1.5"]) fails :no_borehole("C")

test "a survey that reaches the named bottom has missed nothing" {
  var plain = opened(silted([0, 10])), state = opened(silted([0, 10]), bottom: ["BH=39.5"])
  expect alarm_after(edit plain, "") == "Unknown 0.5–40.5 m: +10.0? mm at 20.0 m"
  expect alarm_after(edit state, "") == "Clear 0.5–39.5 m: +10.0 mm at 20.0 m"
  expect lines_after(edit state, "1").has("At 0.5 m: +10.0 mm, with 0.0 mm in this interval")
  expect lines_after(edit state, "5").has("Gaps in the readings: 0")
}

test "a survey that stops short of the named bottom is still uncertain" {
  var state = opened(silted([0, 10]), bottom: ["BH=40"])
  expect alarm_after(edit state, "") == "Unknown 0.5–40.0 m: +10.0? mm at 20.0 m"
  expect warnings_of(lines_after(edit state, ""))[1] == "? Missing at 39.5 m"
}

test "a gap above the named bottom makes everything summed through it uncertain" {
  readings = silted([0, 10]).replace("BH,2025-01-01,30.0,0,0\n", "")
  var state = opened(readings, bottom: ["BH=39.5"])
  expect alarm_after(edit state, "") == "Unknown 0.5–39.5 m: +10.0? mm at 20.0 m"
  lines = lines_after(edit state, "4{page_down.repeat(6)}")
  expect warnings_of(lines)[1] == "? Missing at 30.0 m"
  expect lines.has("30.0 0 0 ? 0.0? missing") and lines.has("30.5 0 0 0 0 0 0.0 0.0")
}

test "a named bottom leaves a mistyped depth out of the figures and the charts" {
  var state = sites.mistyped()
  expect alarm_after(edit state, "") == "Clear 0.5–40.5 m: +6.0 mm at 20.0 m"
  expect movement_after(edit state, "") == ["Movement", "▲ 20.0–20.5 m: +6.0 mm, +2.0 mm/yr"]

  // A screen this tall has a row for each depth, after the heading and the tabs.
  depths = lines_after(edit state, each("1", "2"), (80, 120))[page_row..]
    .filter_map(line => line.cut(' ').0.to_float())
    .filter(depth => depth > 0.0)
  expect depths.size == 80 and depths.last() == 40.0
}

test "only the ground above the named bottom has to be read for it to be called still" {
  readings = silted([0, 0, 0, 0])
  var plain = opened(readings), state = opened(readings, bottom: ["BH=39.5"])
  expect movement_after(edit plain, "")[1] == "Too few readings to judge 2 depths"
  expect movement_after(edit state, "")[1] == "No narrow zone keeps shifting"
  expect alarm_after(edit state, "") == "Clear 0.5–39.5 m: 0.0 mm at 39.0 m"
}

test "the bottom stays when the baseline changes" {
  var state = opened(silted([0, 10, 40]), bottom: ["BH=39.5"])
  expect alarm_after(edit state, "hbl") == "Amber 0.5–39.5 m: +30.0 mm at 20.0 m"
}

test "an offset's false lean is summed from the named bottom too" {
  var state = opened(sites.offset_probe(), "", ["BH=30.5"])
  lines = lines_after(edit state, "")
  expect page_of(lines).last() == "At 0.5 m: +48.0 mm, with +0.8 mm in this interval"
  expect lines[warning_row].ends_with("! Offset +80 can fake 48.0 mm of lean")
}

// Six surveys with sound checksums, in which a few depths creep and a few rows are absent. The
// first is whole, so that a file which is cut short ends just where it's cut.
fn restless(seed: u64, bottom: Int) -> Text {
  yearly("BH", 2020, (year, depth) => {
    var rng = random.new(seed * 1_000_000_000 + u64(year * 100_000 + depth))
    if depth >= bottom or (year > 2020 and rng.below(100) == 0) { return none }
    moved(if depth % 4500 == 0 { (year - 2020) * rng.below(9) } else { 0 })
  })
}

fn shown_after(edit state: App, typed: Str, without: Str) -> List<Text> {
  frame_after(edit state, typed)
    .text()
    .lines()
    .map(line => Text(line.replace(without, "").trim_end()))
}

test "apart from Readings, the bottom's name and deeper warnings, it's as if the file ended there" {
  seed = u64(each(0..12))
  var rng = random.new(seed)
  bottom = 1000 + 500 * rng.below(79)
  triggers = "*,,,,25,50\n*,,,300,10,20"
  choice = "BH={F64(bottom) / 1000.0}"
  still_below = yearly("BH", 2020, (_, depth) => if depth >= bottom { moved(0) } else { none })
  var cut = opened(restless(seed, bottom), triggers)
  var over_still = opened(restless(seed, bottom) + still_below, triggers, [choice])
  var over_moving = opened(restless(seed, 40_500), triggers, [choice])
  name = "   Bottom {(F64(bottom) / 1000.0).to_fixed(1)} m"
  keys = ["1", "2", "3", "5", "6", "h", "l", "j", "k", "b", "[", "]", "w", "y", "m", "z", page_down]
  for _ in 0..60 {
    typed = keys[rng.below(keys.size)]
    expected = shown_after(edit cut, typed, name)
    expect shown_after(edit over_still, typed, name) == expected

    // The warnings are under the page, except on the two pages that list them.
    shown = shown_after(edit over_moving, typed, name)
    expect frame_after(edit over_moving, "").text().contains(name)
    if cut.page is not :findings | :dam { expect shown[..columns_row] == expected[..columns_row] }
  }
}

// Every zone and slip, as Findings and then Movement give them.
fn warnings_after(edit state: App, typed: Str) -> List<Text> {
  page_of(lines_after(edit state, "{typed}5", (80, 50)))
      .filter(line => line.starts_with("▲") or line.starts_with("△"))
    + movement_after(edit state, "").filter(line => line.contains("–") or line.contains("Movement"))
}

test "no bottom removes, changes or reorders a warning, in any survey and against any baseline" {
  seed = u64(each(0..24))
  var rng = random.new(seed)
  readings = restless(seed, 40_500)
  var plain = opened(readings, "")
  var named = opened(readings, "", ["BH={F64(2 + rng.below(80)) / 2.0}"])
  for _ in 0..12 {
    typed = ["h", "h", "l", "b"][rng.below(4)]
    expect warnings_after(edit named, typed) == warnings_after(edit plain, typed)
    expect named.viewer().standing == plain.viewer().standing
  }
}

test "a zone that has blocked the casing keeps its warning under a named bottom" {
  readings = yearly("BH", 2021, (year, depth) => match (year, depth) {
    (2025, 30_000..=40_000) => none
    (_, 30_000) => moved(20 * (year - 2021))
    else => moved(0)
  })

  var state = opened(readings, bottom: ["BH=30"])
  expect lines_after(edit state, "").any(line => line.starts_with("└ ▲ 30.0–30.5 m: not read"))
  expect movement_after(edit state, "") == ["Movement", "▲ 30.0–30.5 m: not read"]
  expect alarm_after(edit state, "") == "Clear 0.5–30.0 m: 0.0 mm at 29.5 m"
  expect lines_after(edit state, "5").has("▲ 30.0–30.5 m: not read, confirmed 2024-01-01")
  expect movement_after(edit state, "h") == ["Movement", "▲ 30.0–30.5 m: +60.0 mm, +20.0 mm/yr"]

  map = lines_after(edit state, "1w")[..columns_row]
  expect map.all(line => not line.contains("▲") and not line.contains("Bracket"))
  expect map[cursor_row].starts_with("At 0.5 m")
}

test "a zone across a named bottom has its whole figure, but is bracketed only above it" {
  readings = yearly("BH", 2022, (year, depth) => match depth {
    29_500 => moved(5 * (year - 2022))
    30_000 => moved(20 * (year - 2022))
    else => moved(0)
  })

  var state = opened(readings, bottom: ["BH=30"])
  expect movement_after(edit state, "") == ["Movement", "▲ 29.5–30.5 m: +75.0 mm, +24.9 mm/yr"]
  expect alarm_after(edit state, "") == "Clear 0.5–30.0 m: +15.0 mm at 29.5 m"
  expect lines_after(edit state, "1")[cursor_row].starts_with("At 29.5 m")

  marked = lines_after(edit state, "z")[..columns_row].filter(line => line.contains("▲"))
  expect marked.size == 1 and marked[0].starts_with("29.5 ▲")
  expect lines_after(edit state, each("w", "ww")).has("Bracket 29.5–30.0 m: +15.0 mm, +5.0 mm/yr")
}

test "a slip that has blocked the casing is kept under a named bottom" {
  readings = yearly("BH", 2022, (year, depth) => match (year, depth) {
    (2024 | 2025, 30_000..=40_000) => none
    (2023, 30_000) => moved(60)
    else => moved(0)
  })

  var state = opened(readings, bottom: ["BH=30"])
  expect movement_after(edit state, "") == ["Movement", "△ Watch 30.0–30.5 m: was +60.0 mm"]
}

test "zones over, across and under a named bottom are all listed, and w brackets what's above it" {
  readings = yearly("BH", 2022, (year, depth) => match depth {
    10_000 | 29_500 | 30_000 => moved(2 * (year - 2022))
    35_000 => moved(5 * (year - 2022))
    else => moved(0)
  })

  var state = opened(readings, bottom: ["BH=30"])
  expect alarm_after(edit state, "") == "Clear 0.5–30.0 m: +12.0 mm at 10.0 m"
  expect movement_after(edit state, "") == [
    "Movement",
    "▲ 35.0–35.5 m: +15.0 mm, +5.0 mm/yr",
    "▲ 29.5–30.5 m: +12.0 mm, +4.0 mm/yr",
    "▲ 10.0–10.5 m: +6.0 mm, +2.0 mm/yr",
  ]

  for span in ["10.0–10.5", "29.5–30.0", "10.0–10.5"] {
    expect lines_after(edit state, "1w").has("Bracket {span} m: +6.0 mm, +2.0 mm/yr")
  }
}

test "a slip under a named bottom stands after a spot check that read nothing above it" {
  readings = yearly(
    "BH",
    2022,
    (year, depth) => moved(if year == 2025 and depth is 30_000 | 30_500 { 30 } else { 0 }),
  )
  spot_check =
    survey("BH", "2025-01-02", depth => if depth is 30_000 | 30_500 { moved(35) } else { none })
  var state = opened(readings + spot_check, bottom: ["BH=30"])
  expect movement_after(edit state, "") == ["Movement", "△ Watch 30.0–31.0 m: +70.0 mm"]
  expect alarm_after(edit state, "") == "Unknown 0.5–30.0 m: no figure"
}
