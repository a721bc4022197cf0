import ./borehole { Borehole }
import ./samples { pair }

// One interval moves 1 mm between surveys, and the last survey's probe is off in one pass.
fn shearing() -> Borehole {
  samples.hole(5, 20, (at, level) => {
    tilt = if level == 5 { 50 * at } else { 0 }
    pair(tilt + if at == 4 { 40 } else { 0 }, -tilt)
  })
}

fn warnings(study: Analysis, at: Size) -> List<Text> {
  warning.ranked(study, at).map(about => movement(study, at, about))
}

test "a suspect survey has both warnings, and its displacement isn't corrected" {
  study = Analysis(shearing())
  expect warnings(study, 4) == ["▲ 7.5–8.0 m: +4.4 mm, +4.0 mm/yr"]
  expect instrument(study, 4) == ["Offset +40 can fake 8.0 mm of lean"]
  expect instrument(study, 3) == ["1 other survey is suspect"]
}

test "another baseline changes the displacement, and keeps the warning and the rate" {
  study = Analysis(shearing())
  expect warnings(study, 3) == ["▲ 7.5–8.0 m: +3.0 mm, +3.7 mm/yr"]
  expect warnings(study.with_baseline(3), 3) == ["▲ 7.5–8.0 m: 0.0 mm, +3.7 mm/yr"]
}

test "a survey that missed the zone still warns of it" {
  var hole = shearing()
  _ = hole.surveys[4].pairs.swap_remove(7500)
  hole.surveys[4].pairs[7600] = pair(40, 0)
  study = Analysis(hole)
  expect warnings(study, 4) == ["▲ 7.5–8.0 m: not read"]
  expect gaps(study, hole.surveys[4]) == ["Missing at 7.5 m", "Out of step and unused at 7.6 m"]
}

test "a fault in the baseline is mentioned in the other surveys" {
  var hole = shearing()
  hole.surveys[0].pairs[2000] = pair(500, 0)
  study = Analysis(hole)
  expect instrument(study, 0) == ["Odd checksum at 2.0 m"]
  expect instrument(study, 1) == ["The baseline itself is suspect"]
}

test "it's the named baseline whose faults are mentioned, and not the first survey" {
  var hole = shearing()
  hole.surveys[1].pairs[2000] = pair(500, 0)
  study = Analysis(hole)
  expect instrument(study, 2) == ["2 other surveys are suspect"]
  expect instrument(study.with_baseline(1), 2) == ["The baseline itself is suspect"]
}

test "a sudden slip is pointed out before it can count as a zone" {
  study = Analysis(samples.hole(2, 20, (at, level) => if at == 1 and level == 5 {
    pair(900, -900)
  } else {
    pair(0, 0)
  }))

  expect warnings(study, 1) == ["△ Watch 7.5–8.0 m: +18.0 mm"]
  expect Analysis(shearing()).slips.listed(4).is_empty()
}

// Two neighbouring intervals move by these many millimetres in each survey.
fn two_intervals(lower: [Int], upper: [Int]) -> Borehole {
  samples.hole(lower.size, 20, (at, level) => match level {
    5 => pair(50 * lower[at], -50 * lower[at])
    6 => pair(50 * upper[at], -50 * upper[at])
    else => pair(0, 0)
  })
}

test "a layer that's being squeezed out doesn't look as if it had stopped" {
  zone = Analysis(two_intervals([0, 10, 20, 30], [0, -10, -20, -30]))
  expect warnings(zone, 3) == ["▲ Bulge 7.0–8.0 m: 0.0 mm, 0.0 mm/yr"]
  slip = Analysis(two_intervals([0, 18], [0, -18]))
  expect warnings(slip, 1) == ["△ Bulge 7.0–8.0 m: 0.0 mm"]
}

type WholeMillimetres = Int where -40 <= it <= 40

test "a warning's figures are at least half of any interval's, or it's called a bulge" (
  later: [(WholeMillimetres, WholeMillimetres); 2],
) {
  lower: List<Int> = [0, 1, 2, 3, later[0].0, later[1].0]
  upper: List<Int> = [0, 1, 2, 3, later[0].1, later[1].1]
  for baseline in 0..6 {
    // The last survey's past year starts at the second.
    is_hidden = [baseline, 1].any(from => {
      moves = [lower[5] - lower[from], upper[5] - upper[from]]
      moves.any(moved => moved.abs() > 2 * moves.sum().abs())
    })

    line = warnings(Analysis(two_intervals(lower, upper), baseline), 5)[0]
    expect line.starts_with("▲ Bulge") == is_hidden
  }
}
