import /src/sessions {
  down, frame_after, heading_row, home, lines_after, page_down, page_of, page_up, up,
}
import /src/sites { five_triggers, moved, opened, seven_holes, yearly }

// The page's lines, without the scroll bar or the trigger's line under them.
fn page_after(edit state: App, typed: Str, size: (Int, Int) = (80, 24)) -> List<Text> {
  page = page_of(lines_after(edit state, typed, size))
  page[..page.size - Int(state.has_triggers())].map(line => Text(line.trim_suffix("┃").trim()))
}

fn names_in(page: [Text]) -> Text {
  page.filter(line => line.contains("Survey")).map(line => line.cut_text(" Survey").0).join(", ")
}

test "the page counts the boreholes at each level, and lists them worst first" {
  var state = opened(seven_holes(), five_triggers)
  page = page_after(edit state, "6", (80, 30))
  expect page[0] == "2 Red, 1 Amber, 1 Unknown, 1 Clear, 2 with no trigger"
  expect names_in(page) == "> G, F, E, D, C, B, A"
  expect page[10..22] == [
    "D Survey 2025-01-01 Baseline 2024-01-01",
    "│ Unknown 0.5–40.5 m: 0.0? mm at 39.5 m",
    "└ Too few surveys to confirm a zone No sign of error in the checksums",
    "C Survey 2025-01-01 Baseline 2024-01-01",
    "│ No trigger",
    "└ △ Watch 20.0–20.5 m: +8.0 mm No sign of error in the checksums",
    "B Survey 2025-01-01 Baseline 2024-01-01",
    "│ No trigger",
    "└ △ Watch 20.0–20.5 m: +2.0 mm No sign of error in the checksums",
    "A Survey 2025-01-01 Baseline 2024-01-01",
    "│ Clear 0.5–40.5 m: +5.0 mm at 20.0 m",
    "└ △ Watch 20.0–20.5 m: +5.0 mm No sign of error in the checksums",
  ]
}

test "the page opens without triggers too" {
  var state = opened(seven_holes(), "")
  page = page_after(edit state, each("6", "5\t"), (80, 30))
  expect page[0] == "0 Red, 0 Amber, 0 Unknown, 0 Clear, 7 with no trigger"
  expect names_in(page) == "F, G, E, C, > A, B, D"
}

test "an entry follows the baseline, and is as of the latest survey wherever the cursor is" {
  var state = opened(sites.thick_layer())
  expect page_after(edit state, "{home}6")[1..3]
    == ["> BH Survey 2025-01-01 Baseline 2024-01-01", "│ Red 0.5–40.5 m: +56.0 mm at 20.0 m"]
  expect page_after(edit state, "1lb6")[..3] == [
    "0 Red, 0 Amber, 0 Unknown, 1 Clear, 0 with no trigger",
    "> BH Survey 2025-01-01 Baseline 2025-01-01",
    "│ Clear 0.5–40.5 m: 0.0 mm at 40.0 m",
  ]
}

test "an entry has its doubt beside its alarm" {
  var state = opened(sites.offset_probe())
  expect page_after(edit state, "{home}6")[2..4] == [
    "│ Red 0.5–40.5 m: +64.0 mm at 0.5 m !",
    "└ Too few surveys to confirm a zone ! Offset +80 can fake 64.0 mm of lean",
  ]
}

test "an entry counts its warnings and other triggers, and no line of it is cut" {
  readings = yearly("BH", 2021, (year, depth) => match depth {
    20_000 => moved(100 * (year - 2021))
    20_500 => moved(-90 * (year - 2021))
    30_000 => moved(year - 2021)
    else => (if year == 2025 { 12 } else { 0 }, if year == 2025 { 12 } else { 0 })
  })

  var state = opened(readings, "*,,,,25,50\n*,,,28,25,50")
  expect page_after(edit state, "6")[1..5] == [
    "> BH Survey 2025-01-01 Baseline 2021-01-01 2 warnings",
    "│ Red 0.5–40.5 m: -356.0 mm at 20.5 m ! (1 more in Findings)",
    "│ ▲ Bulge 20.0–21.0 m: +40.0 mm, +10.0 mm/yr",
    "└ ! Offset +24 can fake 19.2 mm of lean",
  ]

  for columns in 30..=120 {
    text = page_after(edit state, "", (columns, 40)).join(" ")
    expect text.contains("+40.0 mm, +10.0 mm/yr") and text.contains("can fake 19.2 mm of lean")
  }
}

test "an entry's trigger is in its level's color" {
  var state = opened(seven_holes(), five_triggers)
  runs = page_of(frame_after(edit state, "6", (80, 30)).runs())
  for (row, severity) in [(2, Severity.red), (8, :amber), (11, :unknown), (20, :clear)] {
    expect runs[row].any(run => {
      run.text.starts_with(severity.title) and run.style.color == styles.of_alarm(severity).color
    })
  }
}

test "with triggers it starts on the first entry, and Enter opens a borehole's Map" {
  var state = opened(seven_holes(), five_triggers)
  expect names_in(page_after(edit state, "")) == "> G, F, E, D, C"
  expect lines_after(edit state, "{down}\r")[heading_row].starts_with("F (6/7) Survey 2025-01-01")
  expect state.page == :map

  page = page_after(edit state, "{home}6")
  expect page[4..6]
    == ["> F Survey 2025-01-01 Baseline 2024-01-01", "│ Red 0.5–40.5 m: +90.0 mm at 20.0 m"]
  expect state.viewer().at == 0
  expect lines_after(edit state, "\r")[heading_row].starts_with("F (6/7) Survey 2025-01-01")
}

test "without triggers it starts on the first borehole's Map, and Enter means nothing elsewhere" {
  var state = opened(seven_holes(), "")
  expect state.page == :map and state.current == 0
  _ = lines_after(edit state, "2{home}\r")
  expect state.page == :profiles and state.viewer().at == 0
}

test "Up and Down go through the entries and stop at the ends, while n keeps the files' order" {
  var state = opened(seven_holes(), five_triggers)
  for (typed, name) in [
    (Text(up), "G"),
    (Text(down), "F"),
    ("jj", "D"),
    ("k", "E"),
    ("n", "F"),
    (Text(page_down), "A"),
    (Text(down), "A"),
    (Text(page_up), "F"),
  ] {
    expect names_in(page_after(edit state, typed)).contains("> {name}")
    expect state.viewer().hole().name == name
  }

  expect state.viewers.all(view => view.depth == 500)
}

test "the current entry is always in sight, whole, as the list scrolls" {
  var state = opened(seven_holes(), each(five_triggers, ""))
  _ = lines_after(edit state, "6")
  for presses in 0..14 {
    var walking = copy state
    page = page_after(edit walking, down.repeat(min(presses, 7)) + up.repeat(max(presses - 7, 0)))
    row = page.find_where(line => line.starts_with("> {walking.viewer().hole().name} "))
      else panic("it has an entry")
    expect page[row + 2].starts_with("└")
  }
}

test "a borehole stays the current one when a new baseline moves its entry" {
  var state = opened(seven_holes(), five_triggers)
  expect names_in(page_after(edit state, "b", (80, 30))) == "F, E, D, C, B, A, > G"
}

test "a click chooses an entry" {
  var state = opened(seven_holes(), five_triggers)
  expect names_in(page_after(edit state, "\x1b[<0;5;10M\x1b[<0;5;10m")) == "G, F, > E, D, C"
}

test "the list doesn't take Home or Tab for itself" {
  var state = opened(seven_holes(), five_triggers)
  expect lines_after(edit state, "{down}{home}")[heading_row]
    .starts_with("F (6/7) Survey 2024-01-01")
  _ = lines_after(edit state, "\t")
  expect state.page == :map
}
