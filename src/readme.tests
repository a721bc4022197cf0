// README.md's first example, with its readings, its keys and the lines that it shows.
import ./sessions { columns_row, frame_after, page_of, warning_row }
import ./sites { from_files }

const readings = """
  borehole,date,depth,a0,a180
  BH-1,2022-01-01,0.5,23,-17
  BH-1,2022-01-01,1.0,53,-47
  BH-1,2022-01-01,1.5,13,-7
  BH-1,2023-01-01,0.5,23,-17
  BH-1,2023-01-01,1.0,103,-97
  BH-1,2023-01-01,1.5,13,-7
  BH-1,2024-01-01,0.5,23,-17
  BH-1,2024-01-01,1.0,203,-197
  BH-1,2024-01-01,1.5,13,-7
  BH-1,2025-01-01,0.5,23,-17
  BH-1,2025-01-01,1.0,353,-347
  BH-1,2025-01-01,1.5,13,-7
  """

fn screen_after(typed: Str) -> List<Text> {
  var state = from_files(readings)
  frame_after(edit state, typed).text().lines().map(line => Text(line.trim_end()))
}

test "README.md's example finds a zone, brackets it and reads its rate" {
  map = screen_after("z")
  expect map.first_items(7) == [
    "BH-1 (1/1)   Survey 2025-01-01 (4/4)   Baseline 2022-01-01",
    " 1 Map  2 Profiles  3 Rate  4 Readings  5 Findings  6 Dam",
    "              B",
    "   0.5          0.0       +1.0       +3.0       +6.0",
    "   1.0 ▲        0.0       +1.0       +3.0       +6.0",
    "   1.5          0.0        0.0        0.0        0.0",
    "         ╵2022-01-01╵2023-01-01╵2024-01-01╵2025-01-01",
  ]

  expect map[columns_row..warning_row + 1] == [
    "─ Movement ──────────────────────────── ─ Instrument ───────────────────────────",
    "▲ 1.0–1.5 m: +6.0 mm, +3.0 mm/yr        No sign of error in the checksums",
  ]

  expect page_of(screen_after("zw")).last() == "Bracket 1.0–1.5 m: +6.0 mm, +3.0 mm/yr"
  expect page_of(screen_after("zw3")).last_items(4)[..2] == [
    "Latest +3.0 mm/yr          Past year +3.0 mm/yr       Overall +2.0 mm/yr",
    "366 days from 2024-01-01   366 days from 2024-01-01   1,096 days from 2022-01-01",
  ]
}
