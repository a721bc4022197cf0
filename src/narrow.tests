// The warnings of narrow layers whose neighbours don't show them plainly. These are examples, and
// narrow_ground.tests draws many more.
import ./app { App }
import ./sessions { alarm_after, lines_after, movement_after, warning_row }
import ./sites { moved, opened, yearly }

// `read` is given the years since 2022, and a depth.
fn four_years(read: fn(Int, Int) -> (Int, Int)?) -> App {
  opened(yearly("BH", 2022, (year, depth) => read(year - 2022, depth)))
}

fn movement(take state: App) -> List<Text> { copy movement_after(edit state, "")[1..] }

// Each depth from a layer's first to its last moves 2 mm a year. No survey has the `unread` depths.
fn creeping(layers: [(Int, Int)], unread: [Int] = []) -> App {
  four_years((years, depth) => {
    if unread.has(depth) { return none }
    moved(if layers.any(((first, last)) => first <= depth <= last) { 2 * years } else { 0 })
  })
}

test "a layer at or near an end of the hole is marked whole" {
  expect movement(creeping([(35_500, 39_000)])) == ["▲ 35.5–39.5 m: +48.0 mm, +16.0 mm/yr"]
  expect movement(creeping([(1000, 5500)])) == ["▲ 1.0–6.0 m: +60.0 mm, +20.0 mm/yr"]
  expect movement(creeping([(37_500, 40_000)])) == ["▲ 37.5–40.5 m: +36.0 mm, +12.0 mm/yr"]
}

test "two layers close by are marked whole, and the ground between them isn't" {
  expect movement(creeping([(20_000, 22_500), (25_000, 27_500)]))
    == ["▲ 20.0–23.0 m: +36.0 mm, +12.0 mm/yr", "▲ 25.0–28.0 m: +36.0 mm, +12.0 mm/yr"]
  expect movement(creeping([(3000, 3000), (6000, 6000)]))
    == ["▲ 3.0–3.5 m: +6.0 mm, +2.0 mm/yr", "▲ 6.0–6.5 m: +6.0 mm, +2.0 mm/yr"]
}

test "a missing reading beside a layer doesn't shrink its warning" {
  gap = each(25_000, 27_000)
  state = four_years((years, depth) => {
    if depth == gap { return none }
    moved(if 20_000 <= depth <= 24_500 { 10 * years } else { 0 })
  })

  expect movement(state) == ["▲ 20.0–25.0 m: +300.0 mm, +99.8 mm/yr"]
}

test "a slip at the end of a short survey is marked whole" {
  state = four_years((years, depth) => match (years, depth) {
    (3, 20_000..=23_500) => moved(10)
    (3, 24_000..=40_000) => none
    else => moved(0)
  })

  expect movement(state) == ["△ Watch 20.0–24.0 m: +80.0 mm"]
}

test "a thick layer that was all read gets no mark" {
  thick = each((20_000, 25_000), (15_000, 24_500), (500, 5500))
  expect movement(creeping([thick])) == ["No narrow zone keeps shifting"]
}

test "it takes two missing readings to part a thick layer into narrow ones" {
  expect movement(creeping([(20_000, 26_500)], unread: [23_000]))
    == ["Too few readings to judge 1 depth"]
  expect movement(creeping([(20_000, 26_500)], unread: [23_000, 23_500]))
    == ["▲ 20.0–23.0 m: +36.0 mm, +12.0 mm/yr", "▲ 24.0–27.0 m: +36.0 mm, +12.0 mm/yr"]
}

test "the part that two missing readings cut from a thick layer is marked, with just its own figure" {
  var state = creeping([(15_000, 24_500)], unread: [22_000, 22_500])
  expect alarm_after(edit state, "") == "Red 0.5–40.5 m: +108.0? mm at 15.0 m"
  expect movement(state) == ["▲ 23.0–25.0 m: +24.0 mm, +8.0 mm/yr"]
}

test "gaps near a thick layer can mark the still ground beside it" {
  expect movement(creeping([(15_000, 24_500)], unread: [26_000, 26_500]))
    == ["▲ 25.0–25.5 m: 0.0 mm, 0.0 mm/yr"]
}

test "an error that grows over half of a still hole gets no mark" {
  state = four_years((years, depth) => (if depth <= 19_500 { 80 * years } else { 0 }, 0))
  expect movement(state) == ["No narrow zone keeps shifting"]
}

test "two narrow layers that touch share a warning, and one that touches a thick layer has its own" {
  (last, line) = each(
    (27_500, "▲ 20.0–28.0 m: +96.0 mm, +31.9 mm/yr"),
    (31_500, "▲ 20.0–24.0 m: +24.0 mm, +8.0 mm/yr"),
  )
  state = four_years((years, depth) => {
    moved(
      if depth < 20_000 or depth > last { 0 } else if depth < 24_000 { years } else { 3 * years }
    )
  })

  expect movement(state) == [line]
}

test "an interval that's half in a thick layer isn't a narrow one" {
  edge = each(14_500, 25_000)
  state = four_years((years, depth) => {
    moved(if depth == edge { years } else if 15_000 <= depth <= 24_500 { 2 * years } else { 0 })
  })

  expect movement(state) == ["No narrow zone keeps shifting"]
}

test "the ends of a gradual drift aren't narrow layers, even in a short hole" {
  deepest = each(8000, 40_000)
  state =
    four_years((years, depth) => if depth > deepest { none } else { (9 * years * depth / 500, 0) })
  expect movement(state) == ["No narrow zone keeps shifting"]
}

// Three metres move from `top` down, and in 2025 the probe is knocked on its way up through them.
fn knocked(top: Int, shifts: [Int], error: Int) -> App {
  four_years((years, depth) => {
    if years == 3 and depth < top { return (error, 0) }
    moved(if top <= depth < top + 3000 { shifts[years] } else { 0 })
  })
}

test "a probe error above a layer neither removes its warning nor makes a zone a Watch" {
  (shifts, line) = each(
    ([0, 0, 2, 2], "△ Watch 20.0–23.0 m: +12.0 mm"),
    ([0, 1, 2, 3], "▲ 20.0–23.0 m: +18.0 mm, +6.0 mm/yr"),
  )

  var state = knocked(20_000, shifts, 80)
  expect lines_after(edit state, "")[warning_row] == "{line} ! Checksums drift +80 up the hole"
  expect movement(state) == [line]
}

test "a probe error over nearly all of the hole leaves a layer its warning" {
  expect movement(knocked(36_000, [0, 0, 2, 2], 80)) == ["△ Watch 36.0–39.0 m: +12.0 mm"]
  expect movement(knocked(36_000, [0, 1, 2, 3], 80)) == ["▲ 36.0–39.0 m: +18.0 mm, +6.0 mm/yr"]
}

test "an error that's marked too doesn't cancel the figure of the slip under it" {
  expect movement(knocked(3000, [0, 0, 0, 2], -200))
    == ["△ Watch 3.0–6.0 m: +12.0 mm", "△ Watch 0.5–3.0 m: -10.0 mm"]
}
