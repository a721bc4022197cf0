import ./profile { Profile }
import ./samples { pair }
import ./sessions { lines_after, warning_row }
import ./sites { moved, opened_yearly }
import ./survey { Pair }

// The sine of one unit on a usual probe.
const unit = 4000

// The baseline's checksums are all 6.
fn doubts_about(read: fn(Int) -> Pair?) -> List<Doubt> {
  hole = samples.hole(2, 12, (at, level) => if at == 0 { pair(3, 3) } else { read(level) })
  doubts(hole.surveys[1], hole.surveys[0], usual_tolerance)
}

type Tilt = Int where -20_000 <= it <= 20_000

test "no movement of the ground is blamed on the probe" (tilts: [Tilt; 12]) {
  expect doubts_about(level => pair(3 + tilts[level], 3 - tilts[level])).is_empty()
}

test "checksums that have moved from the baseline's are an offset" {
  expect doubts_about(_ => pair(13, 3)).is_empty()
  expect doubts_about(_ => pair(14, 3)) == [:offset(11 * unit)]
  expect doubts_about(_ => pair(3, -8)) == [:offset(-11 * unit)]
}

test "checksums that change along the hole are a drift" {
  expect doubts_about(level => pair(2 * level - 8, 3)) == [:drift(16 * unit)]
  expect doubts_about(level => pair(14 - 2 * level, 3)) == [:drift(-16 * unit)]
}

test "a pair that disagrees with the rest is named" {
  expect doubts_about(level => pair(if level == 2 { 33 } else { 3 }, 3)).is_empty()
  expect doubts_about(level => pair(if level == 2 { 34 } else { 3 }, 3)) == [:strays([5000])]
}

test "checksums that change only in the middle of the hole are named" {
  expect doubts_about(level => pair(if 4 <= level <= 7 { 31 } else { 3 }, 3))
    == [:strays([2500, 3000, 3500, 4000])]
}

// The count of levels is odd, so the survey's median is never halfway between the two checksums.
test "a probe that's off for three pairs or more is doubted, wherever that is" {
  low = each(0..21)
  high = each(low..21)
  for error in [-30, -11, -10, 10, 11, 30] {
    hole =
      samples.hole(2, 21, (at, level) => pair(if low <= level <= high { at * error } else { 0 }, 0))
    is_doubted = not doubts(hole.surveys[1], hole.surveys[0], usual_tolerance).is_empty()
    expect is_doubted == (error.abs() > 10 and high - low >= 2)
  }
}

// These are on both sides of each limit.
const errors: List<Int> = [-31, -30, -11, -10, 0, 10, 11, 30, 31]

test "a pair is odd just when it's over 30 out, or one of three in a row over 10 to one side" {
  (first, second) = (each(errors), each(errors))
  baseline = samples.survey_at([500])
  for third in errors {
    for fourth in errors {
      // The other pairs are sound, so the median checksum is 6.
      out: List<Int> = [first, second, third, fourth]
      hole = samples.hole(1, 12, (_, level) => pair(3 + (out.get(7 - level) else 0), 3))
      odd = [0, 1, 2, 3]
        .filter(
          at => out[at].abs() > 30 or any start in max(at - 2, 0)..=min(at, 1) {
            out[start..start + 3].all(error => error > 10)
              or out[start..start + 3].all(error => error < -10)
          }
        )
        .map(at => hole.depths[7 - at])

      expected: List<Doubt> = if odd.is_empty() { [] } else { [:strays(odd)] }
      expect doubts(hole.surveys[0], baseline, usual_tolerance) == expected
    }
  }
}

test "an offset or a drift has to be over the tolerance too, either way" {
  error = each(errors)
  expect doubts_about(_ => pair(3 + error, 3)).has(:offset(error * unit)) == (error.abs() > 10)
  expect doubts_about(level => pair(if level >= 8 { 3 + error } else { 3 }, 3))
      .has(:drift(error * unit))
    == (error.abs() > 10)
}

test "checksums that scatter to both sides are only noise" {
  expect doubts_about(level => pair(3 + [15, -15][level % 2], 3)).is_empty()
}

test "missing readings aren't an instrument error" {
  expect doubts_about(_ => none).is_empty()
  expect doubts_about(level => if level < 11 { none } else { pair(3, 3) }).is_empty()
}

test "the false lean is what an offset in one pass does to the top" {
  interval = each(250, 500)
  levels = 40_000 / interval
  hole = samples.spaced_hole(interval, 2, levels, (at, _) => pair(0, -40 * at))
  top = Profile(hole, hole.surveys[0], hole.surveys[1]).totals[levels - 1]
  expect top.shift == false_lean(hole, -40 * unit) and top.text() == "+32.0"
}

test "three checksums in a row are odd only if each is over the tolerance" {
  (middle, verdict) =
    each((10, "No sign of error in the checksums"), (11, "! Odd checksum at 3 depths, 20.0–21.0 m"))
  var state = opened_yearly(2024, (year, depth) => match (year, depth) {
    (2025, 20_000 | 21_000) => (11, 0)
    (2025, 20_500) => (middle, 0)
    else => moved(0)
  })

  expect lines_after(edit state, "")[warning_row].ends_with(verdict)
}
