// What the pages show of a borehole whose fixed bottom is named.
import random
import /src/app { App }
import /src/sessions {
  alarm_after, alarm_row, columns_row, cursor_row, down, frame_after, home, lines_after,
  movement_after, page_down, page_of, page_row, warning_row, warnings_of,
}
import /src/sites { moved, opened, silted, yearly }

test "a survey that reaches the named bottom has missed nothing" {
  var plain = opened(silted([0, 10])), state = opened(silted([0, 10]), bottom: ["BH=39.5"])
  expect alarm_after(edit plain, "") == "Unknown 0.5–40.5 m: +10.0? mm at 20.0 m"
  expect alarm_after(edit state, "") == "Clear 0.5–39.5 m: +10.0 mm at 20.0 m"
  expect lines_after(edit state, "1").has("At 0.5 m: +10.0 mm, with 0.0 mm in this interval")
  expect lines_after(edit state, "5").has("Gaps in the readings: 0")
}

test "a survey that stops short of the named bottom is still uncertain" {
  var state = opened(silted([0, 10]), bottom: ["BH=40"])
  expect alarm_after(edit state, "") == "Unknown 0.5–40.0 m: +10.0? mm at 20.0 m"
  expect warnings_of(lines_after(edit state, ""))[1] == "? Missing at 39.5 m"
}

test "a gap above the named bottom makes everything summed through it uncertain" {
  readings = silted([0, 10]).replace("BH,2025-01-01,30.0,0,0\n", "")
  var state = opened(readings, bottom: ["BH=39.5"])
  expect alarm_after(edit state, "") == "Unknown 0.5–39.5 m: +10.0? mm at 20.0 m"
  lines = lines_after(edit state, "4{page_down.repeat(6)}")
  expect warnings_of(lines)[1] == "? Missing at 30.0 m"
  expect lines.has("30.0 0 0 ? 0.0? missing") and lines.has("30.5 0 0 0 0 0 0.0 0.0")
}

fn mistyped() -> App {
  readings =
    yearly("BH", 2022, (year, depth) => moved(if depth == 20_000 { 2 * (year - 2022) } else { 0 }))
  opened("{readings}BH,2022-01-01,400.0,0,0\n", bottom: ["BH=40.5"])
}

test "a named bottom leaves a mistyped depth out of the figures and the charts" {
  var state = mistyped()
  expect alarm_after(edit state, "") == "Clear 0.5–40.5 m: +6.0 mm at 20.0 m"
  expect movement_after(edit state, "") == ["Movement", "▲ 20.0–20.5 m: +6.0 mm, +2.0 mm/yr"]

  // A screen this tall has a row for each depth, after the heading and the tabs.
  depths = lines_after(edit state, each("1", "2"), (80, 120))[page_row..]
    .filter_map(line => line.cut(' ').0.to_float())
    .filter(depth => depth > 0.0)
  expect depths.size == 80 and depths.last() == 40.0
}

test "only the ground above the named bottom has to be read for it to be called still" {
  readings = silted([0, 0, 0, 0])
  var plain = opened(readings), state = opened(readings, bottom: ["BH=39.5"])
  expect movement_after(edit plain, "")[1] == "Too few readings to judge 2 depths"
  expect movement_after(edit state, "")[1] == "No narrow zone keeps shifting"
  expect alarm_after(edit state, "") == "Clear 0.5–39.5 m: 0.0 mm at 39.0 m"
}

test "the bottom stays when the baseline changes" {
  var state = opened(silted([0, 10, 40]), bottom: ["BH=39.5"])
  expect alarm_after(edit state, "hbl") == "Amber 0.5–39.5 m: +30.0 mm at 20.0 m"
}

test "an offset's false lean is summed from the named bottom too" {
  var state = opened(sites.offset_probe(), "", ["BH=30.5"])
  lines = lines_after(edit state, "")
  expect page_of(lines).last() == "At 0.5 m: +48.0 mm, with +0.8 mm in this interval"
  expect lines[warning_row].ends_with("! Offset +80 can fake 48.0 mm of lean")
}

fn to_the_foot() -> Text { page_down.repeat(9) }

test "Readings has a survey's deeper readings, with no Shift or Total" {
  var state = opened(silted([0, 10]), bottom: ["BH=39.5"]), other = mistyped()
  expect lines_after(edit state, "4{home}{to_the_foot()}")[..alarm_row].last_items(4) == [
    "39.0 0 0 0 0 0 0.0 0.0",
    "39.5 0 0 0 0 0 below the bottom",
    "40.0 0 0 0 0 0 below the bottom",
    "At 40.0 m: below the fixed bottom",
  ]

  expect lines_after(edit state, "l")[..alarm_row].last_items(2)
    == ["39.0 0 0 0 0 0 0.0 0.0", "At 39.0 m: 0.0 mm, with 0.0 mm in this interval"]
  expect lines_after(edit other, "4{home}{to_the_foot()}")[cursor_row - 1]
    == "400.0 0 0 0 0 0 below the bottom"
}

test "a deeper reading is never a gap, but its checksum is still judged" {
  readings = silted([0, 0]).replace("2024-01-01,39.5,0,0", "2024-01-01,39.5,+090,0")
    + "BH,2025-01-01,39.2,0,0\nBH,2025-01-01,39.5,0,0\nBH,2025-01-01,39.7,0,0\nBH,2025-01-01,40,ERR,0\n"
  var state = opened(readings, bottom: ["BH=39.5"])
  lines = lines_after(edit state, "4{to_the_foot()}")
  expect lines[..cursor_row].last_items(4) == [
    "39.2 0 0 0 out of step",
    "39.5 0 0 0 +090 0 odd in baseline",
    "39.7 0 0 0 below the bottom",
    "40.0 ERR 0 0 0 below the bottom",
  ]

  expect warnings_of(lines)[1..] == ["? Out of step and unused at 39.2 m", ""]
  earlier = lines_after(edit state, "h")
  expect earlier[cursor_row - 2] == "39.5 +090 0 +90 +090 0 odd checksum"
  expect earlier[warning_row].ends_with("! Odd checksum at 39.5 m")
}

test "on the other pages the cursor stops at the named bottom" {
  var state = opened(silted([0, 10]), bottom: ["BH=30"])
  page = each("1", "2", "3")
  typed = each("{page}{to_the_foot()}", "4{to_the_foot()}{page}")
  expect lines_after(edit state, typed)[cursor_row].starts_with("At 29.5 m: 0.0 mm")
  expect lines_after(edit state, "k")[cursor_row].starts_with("At 29.0 m: 0.0 mm")
}

test "a cursor that was left on a deeper reading comes up when its Map is opened" {
  var state = opened(silted([0, 10], "A") + silted([0, 10], "B"), bottom: ["B=30"])
  expect lines_after(edit state, "4n{to_the_foot()}")[cursor_row]
    == "At 39.0 m: below the fixed bottom"
  expect lines_after(edit state, each("n6{down}\r", "n1n"))[cursor_row]
    .starts_with("At 29.5 m: 0.0 mm")
}

// Six surveys with sound checksums, in which a few depths creep and a few rows are absent. The
// first is whole, so that a file which is cut short ends just where it's cut.
fn restless(seed: u64, bottom: Int) -> Text {
  yearly("BH", 2020, (year, depth) => {
    var rng = random.new(seed * 1_000_000_000 + u64(year * 100_000 + depth))
    if depth >= bottom or (year > 2020 and rng.below(100) == 0) { return none }
    moved(if depth % 4500 == 0 { (year - 2020) * rng.below(9) } else { 0 })
  })
}

fn shown_after(edit state: App, typed: Str, without: Str) -> List<Text> {
  frame_after(edit state, typed)
    .text()
    .lines()
    .map(line => Text(line.replace(without, "").trim_end()))
}

test "apart from Readings, the bottom's name and deeper warnings, it's as if the file ended there" {
  seed = u64(each(0..12))
  var rng = random.new(seed)
  bottom = 1000 + 500 * rng.below(79)
  triggers = "*,,,,25,50\n*,,,300,10,20"
  choice = "BH={F64(bottom) / 1000.0}"
  still_below = yearly("BH", 2020, (_, depth) => if depth >= bottom { moved(0) } else { none })
  var cut = opened(restless(seed, bottom), triggers)
  var over_still = opened(restless(seed, bottom) + still_below, triggers, [choice])
  var over_moving = opened(restless(seed, 40_500), triggers, [choice])
  name = "   Bottom {(F64(bottom) / 1000.0).to_fixed(1)} m"
  keys = ["1", "2", "3", "5", "6", "h", "l", "j", "k", "b", "[", "]", "w", "y", "m", "z", page_down]
  for _ in 0..60 {
    typed = keys[rng.below(keys.size)]
    expected = shown_after(edit cut, typed, name)
    expect shown_after(edit over_still, typed, name) == expected

    // The warnings are under the page, except on the two pages that list them.
    shown = shown_after(edit over_moving, typed, name)
    expect frame_after(edit over_moving, "").text().contains(name)
    if cut.page is not :findings | :dam { expect shown[..columns_row] == expected[..columns_row] }
  }
}

// Every zone and slip, as Findings and then Movement give them.
fn warnings_after(edit state: App, typed: Str) -> List<Text> {
  page_of(lines_after(edit state, "{typed}5", (80, 50)))
      .filter(line => line.starts_with("▲") or line.starts_with("△"))
    + movement_after(edit state, "").filter(line => line.contains("–") or line.contains("Movement"))
}

test "no bottom removes, changes or reorders a warning, in any survey and against any baseline" {
  seed = u64(each(0..24))
  var rng = random.new(seed)
  readings = restless(seed, 40_500)
  var plain = opened(readings, "")
  var named = opened(readings, "", ["BH={F64(2 + rng.below(80)) / 2.0}"])
  for _ in 0..12 {
    typed = ["h", "h", "l", "b"][rng.below(4)]
    expect warnings_after(edit named, typed) == warnings_after(edit plain, typed)
    expect named.viewer().standing == plain.viewer().standing
  }
}

test "a zone that has blocked the casing keeps its warning under a named bottom" {
  readings = yearly("BH", 2021, (year, depth) => match (year, depth) {
    (2025, 30_000..=40_000) => none
    (_, 30_000) => moved(20 * (year - 2021))
    else => moved(0)
  })

  var state = opened(readings, bottom: ["BH=30"])
  expect lines_after(edit state, "").any(line => line.starts_with("└ ▲ 30.0–30.5 m: not read"))
  expect movement_after(edit state, "") == ["Movement", "▲ 30.0–30.5 m: not read"]
  expect alarm_after(edit state, "") == "Clear 0.5–30.0 m: 0.0 mm at 29.5 m"
  expect lines_after(edit state, "5").has("▲ 30.0–30.5 m: not read, confirmed 2024-01-01")
  expect movement_after(edit state, "h") == ["Movement", "▲ 30.0–30.5 m: +60.0 mm, +20.0 mm/yr"]

  map = lines_after(edit state, "1w")[..columns_row]
  expect map.all(line => not line.contains("▲") and not line.contains("Bracket"))
  expect map[cursor_row].starts_with("At 0.5 m")
}

test "a zone across a named bottom has its whole figure, but is bracketed only above it" {
  readings = yearly("BH", 2022, (year, depth) => match depth {
    29_500 => moved(5 * (year - 2022))
    30_000 => moved(20 * (year - 2022))
    else => moved(0)
  })

  var state = opened(readings, bottom: ["BH=30"])
  expect movement_after(edit state, "") == ["Movement", "▲ 29.5–30.5 m: +75.0 mm, +24.9 mm/yr"]
  expect alarm_after(edit state, "") == "Clear 0.5–30.0 m: +15.0 mm at 29.5 m"
  expect lines_after(edit state, "1")[cursor_row].starts_with("At 29.5 m")

  marked = lines_after(edit state, "z")[..columns_row].filter(line => line.contains("▲"))
  expect marked.size == 1 and marked[0].starts_with("29.5 ▲")
  expect lines_after(edit state, each("w", "ww")).has("Bracket 29.5–30.0 m: +15.0 mm, +5.0 mm/yr")
}

test "a slip that has blocked the casing is kept under a named bottom" {
  readings = yearly("BH", 2022, (year, depth) => match (year, depth) {
    (2024 | 2025, 30_000..=40_000) => none
    (2023, 30_000) => moved(60)
    else => moved(0)
  })

  var state = opened(readings, bottom: ["BH=30"])
  expect movement_after(edit state, "") == ["Movement", "△ Watch 30.0–30.5 m: was +60.0 mm"]
}
