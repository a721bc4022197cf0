import ./app { App }
import ./sites { five_triggers, moved, opened, seven_holes, yearly }

fn names(state: App) -> Text {
  state.entries().map(at => state.viewers[at].hole().name).join("")
}

test "boreholes go by level and share, and those without a trigger by recent movement" {
  expect names(opened(seven_holes(), five_triggers)) == "GFEDCBA"
  expect names(opened(seven_holes(), "")) == "FGECABD"
}

test "a borehole's place follows its baseline, but not its cursor" {
  var state = opened(seven_holes(), five_triggers)
  state.current = 5
  state.viewer().go_to(0)
  state.viewer().use_as_baseline()
  expect names(state) == "GFEDCBA"
  state.viewer().go_to(1)
  state.viewer().use_as_baseline()
  expect names(state) == "GEDCBAF"
}

test "ties keep the files' order" {
  readings = ["Z", "M", "A"].map(name => sites.thick_layer().replace("BH", name)).join("")
  triggers = each("", "*,,,,25,50", "A,,,,5,50\nM,,,,50,50\nZ,,,,25,50", "*,,,,90,90")
  expect names(opened(readings, triggers)) == "ZMA"
}

test "a zone that has stopped comes after a smaller slip that's new" {
  stopped = yearly(
    "A",
    2019,
    (year, depth) => moved(if depth == 9000 { 9 * min(year - 2019, 3) } else { 0 }),
  )
  fresh =
    yearly("B", 2019, (year, depth) => moved(if (year, depth) == (2025, 9000) { 2 } else { 0 }))
  expect names(opened(stopped + fresh, "")) == "BA"
}
