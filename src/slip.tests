import random
import ./analysis { Analysis }
import ./app { App }
import ./samples
import ./sessions { body_of, lines_after, movement_after, warning_row }
import ./sites { moved, opened, opened_yearly, survey, yearly }

fn blocked_for_two_years() -> App {
  opened_yearly(2021, (year, depth) => match (year, depth) {
    (2022, 20_000) => moved(30)
    (2023 | 2024, 20_000..=40_000) => none
    else => moved(0)
  })
}

test "a slip that blocks the probe stays listed, and the gap stays uncertain" {
  var state = blocked_for_two_years()
  expect movement_after(edit state, each("h", "hh"))
    == ["Movement", "△ Watch 20.0–20.5 m: was +30.0 mm"]

  lines = lines_after(edit state, "5")
  expect body_of(lines)[..2]
    == ["Other sharp shifts: 1", "△ Watch 20.0–20.5 m: was +30.0 mm, last read 2022-01-01"]
  expect lines.any(line => line.starts_with("At 0.5 m: 0.0? mm"))
}

test "a slip isn't listed before it's seen, once it's read again, or against its own survey" {
  var state = blocked_for_two_years()
  expect lines_after(edit state, each("hhhh5", "5", "hhhbll5")).all(line => not line.contains("△"))
}

test "a slip that's only partly read again is kept beside the new one" {
  var state = opened_yearly(2023, (year, depth) => match (year, depth) {
    (2024, 20_000 | 20_500) => moved(10)
    (2025, 20_000) => moved(12)
    (2025, 20_500..=40_000) => none
    else => moved(0)
  })

  expect movement_after(edit state, "")
    == ["Movement", "△ Watch 20.0–21.0 m: was +20.0 mm", "△ Watch 20.0–20.5 m: +12.0 mm"]
}

test "kept slips go by their tops and then their age, and two part readings don't end one" {
  var state = opened_yearly(2021, (year, depth) => match (year, depth) {
    (2022, 20_000..=21_500) | (2023, 20_000..=21_000) | (2024, 20_500) => moved(10)
    (2025, 21_500) => moved(0)
    (2023..=2025, 20_000..=21_500) => none
    else => moved(0)
  })

  expect body_of(lines_after(edit state, "5"))[..4] == [
    "Other sharp shifts: 3",
    "△ Watch 20.0–22.0 m: was +40.0 mm, last read 2022-01-01",
    "△ Watch 20.0–21.5 m: was +30.0 mm, last read 2023-01-01",
    "△ Watch 20.5–21.0 m: was +10.0 mm, last read 2024-01-01",
  ]
}

test "a kept bulge is still called one, and has a doubt beside it if its survey was suspect" {
  var state = opened_yearly(2022, (year, depth) => match (year, depth) {
    (2023, 20_000) => (1000, 0)
    (2023, 20_500) => (0, 1000)
    (2024 | 2025, 20_000..=40_000) => none
    else => moved(0)
  })

  expect lines_after(edit state, "")[warning_row]
    == "△ Bulge 20.0–21.0 m: was 0.0 mm ! 1 other survey is suspect"
}

test "an odd pair doesn't cancel the sound slip beside it" {
  var state = opened_yearly(2024, (year, depth) => match (year, depth) {
    (2025, 20_000) => (1000, 0)
    (2025, 20_500) => moved(-10)
    else => moved(0)
  })

  expect movement_after(edit state, "")[1..]
    == ["△ Watch 20.0–20.5 m: +10.0 mm", "△ Watch 20.5–21.0 m: -10.0 mm"]
}

// 20.0 and 20.5 each slip 30 mm in 2025. The next day's survey reads just `first` to `last`.
fn spot_checked(first: Int, last: Int, millimetres: Int) -> Text {
  yearly(
    "BH",
    2021,
    (year, depth) => moved(if year == 2025 and depth is 20_000 | 20_500 { 30 } else { 0 }),
  )
    + survey("BH", "2025-01-02", depth => {
      if depth < first or depth > last { return none }
      moved(if depth is 20_000 | 20_500 { millimetres } else { 0 })
    })
}

test "a spot check that confirms a slip lists it once, with its own figure" {
  (first, last, shift) = each((19_500, 21_000, 30), (20_000, 20_500, 35))
  var state = opened(spot_checked(first, last, shift))
  expect movement_after(edit state, "") == ["Movement", "△ Watch 20.0–21.0 m: +{2 * shift}.0 mm"]
}

test "a spot check's slip is kept like any other" {
  blocked = survey("BH", "2025-02-01", depth => if depth > 19_500 { none } else { moved(0) })
  var state = opened(spot_checked(20_000, 20_500, 35) + blocked)
  expect movement_after(edit state, "") == ["Movement", "△ Watch 20.0–21.0 m: was +70.0 mm"]
  expect lines_after(edit state, "5").has("△ Watch 20.0–21.0 m: was +70.0 mm, last read 2025-01-02")
}

test "a spot check that finds the layer back in place ends the slip" {
  var state = opened(spot_checked(20_000, 20_500, 0))
  expect movement_after(edit state, "") == ["Movement", "Too few readings to judge 78 depths"]
}

// Each survey reads one stretch of the hole, or all of it. A few levels have moved by whole
// millimetres, and the probe may lean.
fn patchy(edit rng: random.Rng) -> List<List<Int?>> {
  var ground = List.filled(40, 0), record: List<List<Int?>> = [List<Int?>.filled(40, 0)]
  for _ in 0..7 {
    for level in 16..22 {
      if rng.below(4) == 0 { ground[level] = [0, 0, 1, 2, 9, 9, -9][rng.below(7)] }
    }

    margin = [0, 1, 2, 9, 10, 11, 40, 40][rng.below(8)]
    reached = Layer.between(rng.between(16, 21), rng.between(16, 21))
    lean = [0, 0, 0, 3][rng.below(4)]
    record.push(List.filled_by(40, level => {
      if reached.low - margin <= level <= reached.high + margin {
        some(ground[level] + lean)
      } else {
        none
      }
    }))
  }

  record
}

test "a slip ends only if it's found back in place, or the ground around it was read too" {
  var rng = random.new(u64(each(0..500)))
  record = patchy(edit rng)
  study = Analysis(samples.hole(8, 40, (at, level) => {
    record[at][level].map(moved => samples.pair(50 * moved, -50 * moved))
  }))

  for at in 1..8 {
    listed = study.slips.listed(at)
    for before in study.slips.listed(at - 1) {
      Layer { low, high } = before.layer.levels
      inside = record[at][low..high + 1]
      around = record[at][max(low - 10, 0)..min(high + 11, 40)]
      expect listed.count(slip => slip == before) == Int(inside.has(none))
      if inside.has(none) or not around.has(none) { continue }
      if inside.any(moved => moved is some(far) and far.abs() >= 2) {
        own = listed.filter(
          slip => slip.seen == at and slip.layer.levels.overlaps(before.layer.levels)
        )
        expect own.size == 1 and own[0].layer.levels.has(low) and own[0].layer.levels.has(high)
      }
    }
  }
}
