import /src/app { App, Page }
import /src/sessions {
  alarm_after, alarm_row, body_of, frame_after, home, key_for, lines_after, movement_after,
  page_row, warning_row,
}
import /src/sites { moved, opened, yearly }
import /src/trigger { Severity }
import ./styles

test "a thick layer raises an alarm on every page, until it's made the baseline" {
  var state = opened(sites.thick_layer())
  expect alarm_after(edit state, key_for(each(Page.all))) == "Red 0.5–40.5 m: +56.0 mm at 20.0 m"
  expect movement_after(edit state, "") == ["Movement", "Too few surveys to confirm a zone"]
  expect alarm_after(edit state, "b") == "Clear 0.5–40.5 m: 0.0 mm at 40.0 m"
}

fn bulge(tilt: Int) -> Text {
  yearly("BH", 2024, (year, depth) => match (year, depth) {
    (2025, 20_000) => (tilt, -tilt)
    (2025, 20_500) => (-tilt, tilt)
    else => (0, 0)
  })
}

test "a bulge reaches a level though the top hasn't moved, and rounding doesn't reach one" {
  (tilt, more, line) = each(
    (1250, "", "Amber 0.5–40.5 m: -25.0 mm at 20.5 m"),
    (1249, "", "Clear 0.5–40.5 m: -25.0 mm at 20.5 m"),
    (1250, "BH,10,20.5,,10,25", "Red 10.0–20.5 m: +25.0 mm at 20.0 m (1 more in Findings)"),
  )

  var state = opened(bulge(tilt), "*,,,,25,50\n{more}")
  expect alarm_after(edit state, "") == line
}

test "a rate doesn't depend on the baseline, and the first survey has none" {
  var state = sites.two_rates()
  expect alarm_after(edit state, each("", "b", "hbl")) == "Red 20.0–22.0 m: +85.2 mm/yr at 20.0 m"
  expect alarm_after(edit state, home) == "Unknown 20.0–22.0 m: no figure (1 more in Findings)"
}

fn blocked_after(shift: Int) -> App {
  opened(yearly("BH", 2021, (year, depth) => match (year, depth) {
    (2022, 20_000) => moved(shift)
    (2023 | 2024, 20_000..=40_000) => none
    else => moved(0)
  }))
}

test "a slip that blocks the probe keeps its alarm, beside its warning" {
  var state = blocked_after(60)
  expect alarm_after(edit state, "") == "Clear 0.5–40.5 m: 0.0 mm at 40.0 m"
  expect alarm_after(edit state, each("h", "hh")) == "Red 0.5–40.5 m: was +60.0 mm at 20.0 m"
  expect movement_after(edit state, "") == ["Movement", "△ Watch 20.0–20.5 m: was +60.0 mm"]
  expect body_of(lines_after(edit state, "5"))[..2] == [
    "Red 0.5–40.5 m: was +60.0 mm at 20.0 m",
    "amber 25 and red 50 mm, from 2021-01-01 to 2022-01-01",
  ]
}

test "a blocked hole that had no alarm isn't Clear" {
  var state = blocked_after(10)
  expect alarm_after(edit state, "hh") == "Unknown 0.5–40.5 m: 0.0? mm at 19.5 m"
}

test "a gap in the range lets an alarm rise but not fall, and one below it doesn't count" {
  readings = yearly("BH", 2022, (year, depth) => match (year, depth) {
    (_, 10_000) => moved([0, 30, 60, 30][year - 2022])
    (2024 | 2025, 30_000) => none
    else => moved(0)
  })

  var state = opened(readings), narrow = opened(readings, "BH,5,15,,25,50")
  expect alarm_after(edit state, "hh") == "Amber 0.5–40.5 m: +30.0 mm at 10.0 m"
  expect alarm_after(edit state, "l") == "Red 0.5–40.5 m: +60.0? mm at 10.0 m"
  expect alarm_after(edit state, "l") == "Red 0.5–40.5 m: was +60.0? mm at 10.0 m"
  expect alarm_after(edit narrow, "") == "Amber 5.0–15.0 m: +30.0 mm at 10.0 m"
}

test "an alarm from before the baseline is kept, unless the baseline read the whole range" {
  var state = opened(yearly("BH", 2022, (year, depth) => match (year, depth) {
    (2023..=2025, 10_000) => moved(60)
    (2023, 30_000) => none
    else => moved(0)
  }))

  expect alarm_after(edit state, "hhbll") == "Red 0.5–40.5 m: was -60.0? mm at 10.0 m"
  expect alarm_after(edit state, "hbl") == "Clear 0.5–40.5 m: 0.0 mm at 40.0 m"
}

test "a suspect survey keeps its alarm, with the doubt beside it" {
  var state = opened(sites.offset_probe())
  expect alarm_after(edit state, "") == "Red 0.5–40.5 m: +64.0 mm at 0.5 m !"
  expect lines_after(edit state, "")[warning_row].ends_with("! Offset +80 can fake 64.0 mm of lean")
}

test "the line is in its level's color" {
  var state = opened(sites.thick_layer(), "*,,,28,{each("10,20", "10,90", "90,90")}")
  runs = frame_after(edit state, each("", home)).runs()[alarm_row]
  severity = Severity.all.first_where(one => runs[0].text.starts_with(one.title))
    else panic("the line starts with a level")
  expect runs[0].style == styles.of_alarm(severity)
  expect Severity.all.count(other => styles.of_alarm(other).color == runs[0].style.color) == 1
}

test "a borehole without a trigger says so, unless none has one" {
  readings = sites.thick_layer() + sites.thick_layer().replace("BH", "Toe")
  var state = opened(readings, "Toe,,,,25,50"), plain = opened(readings, "")
  expect alarm_after(edit state, "").starts_with("Red")
  expect alarm_after(edit state, "n") == "No trigger"
  expect lines_after(edit state, "5")[page_row] == "Triggers: 0"
  expect alarm_after(edit plain, "").starts_with("At 0.5 m")
  expect lines_after(edit plain, "5")[page_row].starts_with("Narrow zones")
}

// The lines from the heading of Movement down.
fn columns_after(edit state: App, typed: Str, size: (Int, Int)) -> List<Text> {
  lines = lines_after(edit state, typed, size)
  copy lines[(lines.find_where(line => line.starts_with("─ Movement")) else lines.size)..]
}

test "alarms take nothing from the warnings and doubts, at any size" {
  readings = yearly("BH", 2024, (year, depth) => match (year, depth) {
    (2024, _) => (0, 0)
    (_, 3000 | 9000 | 15_000 | 21_000) => (2000, -1000)
    (_, 30_000) => none
    else => (80, 0)
  })

  var state = opened(readings, "*,,,,25,50\n".repeat(30)), plain = opened(readings, "")
  typed = each("1", "5", "6", "3[]")
  for columns in [30, 80, 200] {
    for rows in 0..=24 {
      expect columns_after(edit state, typed, (columns, rows))
        == columns_after(edit plain, typed, (columns, rows))
    }
  }
}
