import ./app { App }
import ./sessions { body_of, lines_after, movement_after, warning_row }
import ./sites { moved, opened_yearly }

fn slip_under_odd_pairs(third_a0: Int) -> App {
  opened_yearly(2024, (year, depth) => match (year, depth) {
    (2025, 3000 | 9000) => (200, 0)
    (2025, 15_000) => (third_a0, 0)
    (2025, 20_000) => moved(30)
    else => moved(0)
  })
}

test "odd pairs near the top don't crowd out a real slip" {
  var state = slip_under_odd_pairs(200)
  expect movement_after(edit state, "") == [
    "Movement (1 more in Findings)",
    "△ Watch 20.0–20.5 m: +30.0 mm",
    "△ Watch 3.0–3.5 m: +2.0 mm",
    "△ Watch 9.0–9.5 m: +2.0 mm",
  ]

  lines = lines_after(edit state, "5")
  expect lines[warning_row].ends_with("! Odd checksum at 3 depths, 3.0–15.0 m")
  expect body_of(lines)[..5] == [
    "Other sharp shifts: 4",
    "△ Watch 3.0–3.5 m: +2.0 mm",
    "△ Watch 9.0–9.5 m: +2.0 mm",
    "△ Watch 15.0–15.5 m: +2.0 mm",
    "△ Watch 20.0–20.5 m: +30.0 mm",
  ]
}

test "the largest slip is first, even if its pair is odd" {
  var state = slip_under_odd_pairs(4000)
  expect movement_after(edit state, "")[1..] == [
    "△ Watch 15.0–15.5 m: +40.0 mm",
    "△ Watch 20.0–20.5 m: +30.0 mm",
    "△ Watch 3.0–3.5 m: +2.0 mm",
  ]
}

fn active_under_stopped_zones() -> App {
  opened_yearly(2019, (year, depth) => match depth {
    3000 | 9000 | 15_000 => moved([0, 1, 2, 3, 3, 3, 3][year - 2019])
    30_000 => moved([0, 0, 0, 0, 2, 4, 6][year - 2019])
    else => moved(0)
  })
}

test "zones that have stopped don't crowd out an active one, whatever the baseline" {
  var state = active_under_stopped_zones()
  expect movement_after(edit state, "") == [
    "Movement (1 more in Findings)",
    "▲ 30.0–30.5 m: +6.0 mm, +2.0 mm/yr",
    "▲ 3.0–3.5 m: +3.0 mm, 0.0 mm/yr",
    "▲ 9.0–9.5 m: +3.0 mm, 0.0 mm/yr",
  ]

  expect movement_after(edit state, "b")[1..] == [
    "▲ 30.0–30.5 m: 0.0 mm, +2.0 mm/yr",
    "▲ 3.0–3.5 m: 0.0 mm, 0.0 mm/yr",
    "▲ 9.0–9.5 m: 0.0 mm, 0.0 mm/yr",
  ]
}

test "movement after the cursor's survey plays no part in the order" {
  var state = active_under_stopped_zones()
  expect movement_after(edit state, "hhh")[1..] == [
    "▲ 3.0–3.5 m: +3.0 mm, +1.0 mm/yr",
    "▲ 9.0–9.5 m: +3.0 mm, +1.0 mm/yr",
    "▲ 15.0–15.5 m: +3.0 mm, +1.0 mm/yr",
  ]
}

test "the cursor starts on the top zone and w goes down, whichever warning is first" {
  var state = active_under_stopped_zones()
  expect state.viewer().depth == 3000
  for depth in [3000, 9000, 15_000, 30_000] {
    _ = lines_after(edit state, "w")
    expect state.viewer().depth == depth
  }
}

test "a bulge's intervals don't cancel in the order" {
  var state = opened_yearly(2024, (year, depth) => match (year, depth) {
    (2025, 3000) => moved(-5)
    (2025, 20_000) => moved(3)
    (2025, 20_500) => moved(-3)
    else => moved(0)
  })

  expect movement_after(edit state, "")
    == ["Movement", "△ Bulge 20.0–21.0 m: 0.0 mm", "△ Watch 3.0–3.5 m: -5.0 mm"]
}
