import random
import ./samples

// Each survey reads one stretch of the hole, or all of it. A few levels have moved by whole
// millimetres, and the probe may lean.
fn patchy(edit rng: random.Rng) -> List<List<Int?>> {
  var ground = List.filled(40, 0), record: List<List<Int?>> = [List<Int?>.filled(40, 0)]
  for _ in 0..7 {
    for level in 16..22 {
      if rng.below(4) == 0 { ground[level] = [0, 0, 1, 2, 9, 9, -9][rng.below(7)] }
    }

    margin = [0, 1, 2, 9, 10, 11, 40, 40][rng.below(8)]
    reached = Layer.between(rng.between(16, 21), rng.between(16, 21))
    lean = [0, 0, 0, 3][rng.below(4)]
    record.push(List.filled_by(40, level => {
      if reached.low - margin <= level <= reached.high + margin {
        some(ground[level] + lean)
      } else {
        none
      }
    }))
  }

  record
}

test "a slip ends only if it's found back in place, or the ground around it was read too" {
  var rng = random.new(u64(each(0..500)))
  record = patchy(edit rng)
  study = Analysis(samples.hole(8, 40, (at, level) => {
    record[at][level].map(moved => samples.pair(50 * moved, -50 * moved))
  }))

  for at in 1..8 {
    listed = slips(study, at)
    for before in slips(study, at - 1) {
      Layer { low, high } = before.layer
      inside = record[at][low..high + 1]
      around = record[at][max(low - 10, 0)..min(high + 11, 40)]
      expect listed.count(slip => slip == before) == Int(inside.has(none))
      if inside.has(none) or not around.has(none) { continue }
      if inside.any(moved => moved is some(far) and far.abs() >= 2) {
        own = listed.filter(slip => slip.seen == at and slip.layer.overlaps(before.layer))
        expect own.size == 1 and own[0].layer.has(low) and own[0].layer.has(high)
      }
    }
  }
}
