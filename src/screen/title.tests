import /src/app { App, Page }
import /src/sessions { down, frame_after, heading_row, key_for, lines_after, page_of, warnings_of }
import /src/sites { moved, opened, silted, yearly }

test "every page names the bottom beside the baseline, whichever that is" {
  var state = opened(silted([0, 10, 40]), bottom: ["BH=39.5"])
  (typed, year) = each(("", 2023), ("hbl", 2024))
  expect frame_after(edit state, "{typed}{key_for(each(Page.all))}").text().lines()[0].trim()
    == "BH (1/1)   Survey 2025-01-01 (3/3)   Baseline {year}-01-01   Bottom 39.5 m"
}

test "only the borehole whose bottom is named says so, on the Dam page too" {
  var state = opened(silted([0, 10], "A") + silted([0, 10], "B"), bottom: ["B=40", "B=39.5"])
  lines = lines_after(edit state, "")
  expect lines[heading_row] == "A (1/2) Survey 2025-01-01 (2/2) Baseline 2024-01-01"
  page = page_of(lines)
  expect page[0] == "0 Red, 0 Amber, 1 Unknown, 1 Clear, 0 with no trigger"
  expect page[1] == "> A Survey 2025-01-01 Baseline 2024-01-01"
  expect page[4] == "B Survey 2025-01-01 Baseline 2024-01-01 Bottom 39.5 m"
  expect lines_after(edit state, down)[heading_row].ends_with("Baseline 2024-01-01 Bottom 39.5 m")
}

// It has two warnings.
fn called(name: Str) -> App {
  readings = yearly(name, 2024, (year, depth) => {
    moved(if year == 2025 and depth is 10_000 | 20_000 { 10 } else { 0 })
  })

  opened(readings, bottom: ["{name}=39.5"])
}

test "a long name narrows the gaps, and then sends the baseline and the bottom to the next row" {
  var long = called("Left abutment"), longer = called("Left abutment (old toe)")
  expect frame_after(edit long, "").text().lines()[heading_row]
    == "Left abutment (1/1)  Survey 2025-01-01 (2/2)  Baseline 2024-01-01  Bottom 39.5 m"
  expect lines_after(edit longer, "")[..7] == [
    "Left abutment (old toe) (1/1) Survey 2025-01-01 (2/2)",
    "Baseline 2024-01-01 Bottom 39.5 m",
    "1 Map 2 Profiles 3 Rate 4 Readings 5 Findings 6 Dam",
    "0 Red, 0 Amber, 0 Unknown, 1 Clear, 0 with no trigger",
    "> Left abutment (old toe) Survey 2025-01-01",
    "│ Baseline 2024-01-01 Bottom 39.5 m 2 warnings",
    "│ Clear 0.5–39.5 m: +20.0 mm at 10.0 m",
  ]
}

test "no length of name parts the bottom from the baseline, or displaces a warning" {
  var state = called("x".repeat(each(1..=40)))
  for page in Page.all {
    lines = lines_after(edit state, key_for(page))
    expect lines.count(line => line.contains("Baseline 2024-01-01 Bottom 39.5 m"))
      == if page == :dam { 2 } else { 1 }
    shown = warnings_of(lines)
    expect shown[0].starts_with("△ Watch 10.0") and shown[1].starts_with("△ Watch 20.0")
  }
}

test "a narrow or short screen names the bottom too" {
  var state = called("BH")
  for columns in [20, 40, 80] {
    for rows in [12, 16, 24] {
      expect lines_after(edit state, "1", (columns, rows)).join(" ").contains("Bottom 39.5 m")
    }
  }
}
