// What follows for how far a level stands out.
part of standout

// If the levels have all moved alike, none stands out, whichever of them were read or are sound.
pub proof fn nothing_stands_out(
  steps: [Shift?],
  steps_from_median: [Shift?],
  is_sound: [Bool],
  interval: Interval,
  advance: Shift,
  level: Size,
) {
  require level < steps.size, steps_from_median.size == steps.size, is_sound.size == steps.size
  require is_even(steps), is_even(steps_from_median)
  claim every comparison: Comparison {
    (Standout(steps, is_sound, interval, advance, steps_from_median).by(comparison, level) else 0)
      == 0
  }

  none_is_beyond_its_neighbours(steps, interval, level)
  none_is_beyond_its_neighbours(steps_from_median, interval, level)
}

proof fn none_is_beyond_its_neighbours(steps: [Shift?], interval: Interval, level: Size) {
  require level < steps.size, is_even(steps)
  claim if beyond_neighbours(steps, interval) returns found { (found[level] else 0) == 0 }

  if steps[level] is some(own) {
    around = steps_around(steps, level, interval)
    prove around.size > 0

    // Its neighbours all have its own step, so that's their median.
    prove every other in around { other == own }
  }
}

// The level has moved just this much further than most of its neighbours that were read.
pub spec fn stands_out(steps: [Shift?], level: Size, interval: Interval, beyond: Shift) -> Bool {
  if level >= steps.size { return false }
  own = steps[level] else return false
  around = steps_around(steps, level, interval)
  2 * around.count(step => step == own - beyond) > around.size
}

pub spec fn is_offset(shifts: [Shift?], steps: [Shift?], offset: Int) -> Bool {
  shifts.size == steps.size and every level, step in steps {
    if step is some(known) {
      shifts[level] is some(shift) and shift == known + offset
    } else {
      shifts[level] is none
    }
  }
}

proof fn offset_keeps_counts(shifts: [Shift?], steps: [Shift?], offset: Int, value: Int) {
  require is_offset(shifts, steps, offset)
  claim shifts.filter_map(other => other).size == steps.filter_map(other => other).size
  claim shifts.filter_map(other => other).count(shift => shift == value + offset)
    == steps.filter_map(other => other).count(step => step == value)
}

pub proof fn offset_keeps_standing(
  shifts: [Shift?],
  steps: [Shift?],
  offset: Int,
  level: Size,
  interval: Interval,
  beyond: Shift,
) {
  require is_offset(shifts, steps, offset), stands_out(steps, level, interval, beyond)
  claim if beyond_neighbours(shifts, interval) returns found { found[level] == beyond }

  near = neighbourhood(level, steps.size, interval)
  offset_keeps_counts(
    shifts[near.low..near.high + 1],
    steps[near.low..near.high + 1],
    offset,
    (steps[level] else 0) - beyond,
  )

  // Most of the neighbours still agree, so theirs is the median.
  prove stands_out(shifts, level, interval, beyond)
}
