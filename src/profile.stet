// Turns two surveys into the sideways displacement between them.
import ./borehole { Borehole, Interval }
import ./survey { Survey }
import ./units { Depth, Shift }

// A sum of shifts. An uncertain one leaves out intervals that weren't read, which may have moved
// any distance.
pub data Sum { shift: Shift, is_certain: Bool }

// In millimetres.
pub fn Sum.text(self) -> Text {
  claim @is_certain or result.ends_with("?")

  marked(units.in_mm(@shift), @is_certain)
}

// Every uncertain figure on the screen ends in a question mark.
pub fn marked(number: F64, is_certain: Bool) -> Text {
  claim is_certain or result.ends_with("?")

  if is_certain { units.signed(number) } else { units.signed(number) + "?" }
}

// For each level, `steps` has the shift across its own interval, and `totals` its displacement.
pub type Profile { pub readonly steps: List<Shift?>, pub readonly totals: List<Sum> }
  claim @totals.size == @steps.size
  // Displacement is summed upward from the fixed bottom.
  claim every level, total in @totals {
    total.shift == @steps[..level + 1].sum(step => step else 0)
  }
  // It's certain just when nothing is missing from there down.
  claim every level, total in @totals {
    total.is_certain == every below in 0..=level { @steps[below] is not none }
  }

pub fn Profile.new(hole: Borehole, baseline: Survey, current: Survey) -> Profile {
  claim result.steps.size == hole.depths.size
  claim every level, depth in hole.depths {
    result.steps[level] == step_at(baseline, current, depth, hole.interval)
  }

  steps = hole.depths.map(depth => step_at(baseline, current, depth, hole.interval))
  Profile { totals: summed_upward(steps), steps }
}

pub table Measure | title: Str {
  total           | "Displacement"
  step            | "Shift per interval"
}

// Returns none for the step of an interval that wasn't read.
pub fn Profile.value(self, measure: Measure, level: Size) -> Sum? {
  claim if measure == :total { result == @totals[level] } else { result?.shift == @steps[level] }

  match measure {
    :total => @totals[level]
    :step => Sum { shift: try @steps[level], is_certain: true }
  }
}

pub spec fn is_read(found: Survey, depth: Depth) -> Bool {
  found.pairs.get(depth) is some(pair) and pair.a0.sine is not none and pair.a180.sine is not none
}

// How far the top of one interval has moved past its bottom, between two surveys.
pub fn step_at(baseline: Survey, current: Survey, depth: Depth, interval: Interval) -> Shift? {
  // It takes all four readings at this very depth, and needs nothing else.
  claim (result is not none) == (is_read(baseline, depth) and is_read(current, depth))

  // It's the interval's length times the change in (A0 - A180) / 2, with no rounding.
  claim if result is some(shift)
      and baseline.pairs.get(depth) is some(was)
      and current.pairs.get(depth) is some(now) {
    shift * 2 * units.full_sine
      == interval * units.millimetre * (
        (now.a0.sine else 0) - (now.a180.sine else 0) - (was.a0.sine else 0)
          + (was.a180.sine else 0)
      )
  }

  (try slant(current, depth, interval)) - (try slant(baseline, depth, interval))
}

// How far the top of one interval lies to the side of its bottom, in one survey.
pub fn slant(found: Survey, depth: Depth, interval: Interval) -> Shift? {
  (try found.pairs.get(depth)?.difference()) * interval * (units.millimetre / (2 * units.full_sine))
}

fn summed_upward(steps: [Shift?]) -> List<Sum> {
  claim result.size == steps.size
  claim every level, total in result { total.shift == steps[..level + 1].sum(step => step else 0) }
  claim every level, total in result {
    total.is_certain == every below in 0..=level { steps[below] is not none }
  }

  var totals = List<Sum>(), shift = 0, is_certain = true
  for at, next in steps {
    invariant is_certain == every below in 0..at { steps[below] is not none }

    if next is some(moved) { shift += moved } else { is_certain = false }
    totals.push(Sum { shift, is_certain })
  }

  totals
}

// Nobody is told that a displacement is certain when a reading under it is missing from either
// survey.
pub proof fn gaps_are_never_hidden(
  hole: Borehole,
  baseline: Survey,
  current: Survey,
  gap: Size,
  level: Size,
) {
  require gap <= level < hole.depths.size
  require not is_read(baseline, hole.depths[gap]) or not is_read(current, hole.depths[gap])

  claim not Profile(hole, baseline, current).totals[level].is_certain
}
