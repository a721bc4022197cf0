// Looks for signs of instrument error in a survey's checksums.
//
// The ground changes a pair's two readings by opposite amounts, so only the probe, or the way that
// it was used, can change their sum.
import ./borehole { Borehole }
import ./median { median }
import ./survey { Survey }
import ./units { Depth, Shift, Sine }

// 10 units on a usual probe.
pub const usual_tolerance: Sine = 40_000

// One pair is noisier than the median of many.
const tolerances_for_one_pair = 3

// Noise seldom puts this many neighbouring pairs out the same way.
const fewest_in_a_row = 3

// A median of fewer is at the mercy of one bad pair.
const fewest_for_median = 3

pub type Doubt =
  | offset(Int)          // The median checksum is this far from the baseline's.
  | drift(Int)           // It's this much higher in the top third of the hole than in the bottom.
  | strays(List<Depth>)  // These pairs disagree with the rest of the survey.

pub fn doubts(found: Survey, baseline: Survey, tolerance: Sine) -> List<Doubt> {
  sums = checksums(found)
  usual = typical(sums) else return []
  var signs = List<Doubt>()
  if typical(checksums(baseline)) is some(expected) and (usual - expected).abs() > tolerance {
    signs.push(:offset(usual - expected))
  }

  if drift(sums) is some(change) and change.abs() > tolerance { signs.push(:drift(change)) }

  odd = strays(sums, usual, tolerance)
  if not odd.is_empty() { signs.push(:strays(odd)) }
  signs
}

// For each level, this survey's checksum.
pub fn checksums_in(hole: Borehole, found: Survey) -> List<Int?> {
  hole.depths.map(depth => found.pairs.get(depth)?.checksum())
}

// For each level, its checksum in the first survey that has one.
pub fn first_checksums(hole: Borehole) -> List<Int?> {
  hole.depths.map(depth => {
    first = try hole.surveys.first_where(found => found.has_read(depth))
    first.pairs.get(depth)?.checksum()
  })
}

// For each level, whether its pair is sound. It is unless its checksum has strayed from the one
// that's expected there. Unlike a doubt, this says which part of the hole is wrong even if that's
// most of it.
pub fn sound_levels(
  hole: Borehole,
  found: Survey,
  expected: [Int?],
  tolerance: Sine,
) -> List<Bool> {
  claim result.size == hole.depths.size

  var changes = List<(Depth, Int)>(), is_sound = List.filled(hole.depths.size, true)
  for level, depth in hole.depths {
    if found.pairs.get(depth)?.checksum() is some(now) and expected[level] is some(was) {
      changes.push((depth, now - was))
    }
  }

  for depth in strays(changes, 0, tolerance) { is_sound[hole.nearest_level(depth)] = false }
  is_sound
}

// A pair has to be far out by itself, or else be one of several in a row that are out the same way.
fn strays(sums: [(Depth, Int)], usual: Int, tolerance: Sine) -> List<Depth> {
  var depths = List<Depth>()
  for run in sums.chunks_by(((_, sum)) => (sum > usual + tolerance, sum < usual - tolerance)) {
    limit = if run.size >= fewest_in_a_row {
      tolerance
    } else {
      tolerances_for_one_pair * tolerance
    }

    for (depth, sum) in run {
      if (sum - usual).abs() > limit { depths.push(depth) }
    }
  }

  depths
}

// Each whole pair's depth and checksum, from the top down.
fn checksums(found: Survey) -> List<(Depth, Int)> {
  found.pairs.filter_map((depth, pair) => pair.checksum().map(sum => (depth, sum))).sorted()
}

fn typical(sums: [(Depth, Int)]) -> Int? { median(sums.map(((_, sum)) => sum)) }

fn drift(sums: [(Depth, Int)]) -> Int? {
  third = sums.size / 3
  if third < fewest_for_median { return none }
  (try typical(sums.first_items(third))) - (try typical(sums.last_items(third)))
}

// How far the top would seem to move if all of a checksum's offset arose in one of the two passes.
// That's the signature of a drifting probe: a straight lean from the bottom up.
pub fn false_lean(hole: Borehole, offset: Int) -> Shift {
  offset.abs() * hole.depths.size * hole.interval * (units.millimetre / (2 * units.full_sine))
}
