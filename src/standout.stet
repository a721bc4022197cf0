// How far each level stands out in one survey. Zones and slips are both found from this.
//
// A drifting probe tilts neighbouring intervals alike, while a shear moves a few and leaves the
// rest. So each interval is judged by how far it has moved beyond those around it. Where most of
// those have moved too, a narrow layer still stands out from the hole's still ground.
part proofs/standout

import ./borehole { Interval }
import ./median { is_median, median }
import ./narrow { Contrast, is_even, neighbourhood }
import ./units { Shift }

// The ways in which a level can stand out. Any one of them is enough to mark it.
pub type Comparison =
  // Beyond the median of the levels within 5 m.
  | neighbours
  // The same, but with each level measured from the median of its own record. Errors in the first
  // survey can mask a zone that's measured from there, and errors in many later ones can mask one
  // that's measured from the median. So it's looked for both ways.
  | neighbours_from_median
  // As part of a narrow layer, past the still ground.
  | still_ground
  // The same, but without the unsound pairs, since a layer may not stand out from ground that a
  // faulty probe has tilted. No other comparison depends on the checksums.
  | sound_still_ground

// Each list has an item for each level, which is none if that comparison can't judge it.
pub type Standout {
  pub readonly beyond: List<Shift?>,
  pub readonly beyond_from_median: List<Shift?>,
  pub readonly past_still: List<Shift?>,
  pub readonly past_sound_still: List<Shift?>,
}
  claim @beyond.size == @beyond_from_median.size == @past_still.size == @past_sound_still.size

pub fn Standout.by(self, comparison: Comparison, level: Size) -> Shift? {
  match comparison {
    :neighbours => @beyond[level]
    :neighbours_from_median => @beyond_from_median[level]
    :still_ground => @past_still[level]
    :sound_still_ground => @past_sound_still[level]
  }
}

// `steps_from_median` is only for zones, since a slip is measured from the baseline alone.
pub fn Standout.new(
  steps: [Shift?],
  is_sound: [Bool],
  interval: Interval,
  advance: Shift,
  steps_from_median: [Shift?]? = none,
) -> Standout {
  require steps_from_median is none or steps_from_median?.size == steps.size
  spec seen = Contrast(steps, interval, advance)
  claim result.beyond.size == steps.size
  claim result.beyond == among_neighbours(steps, seen, interval)
  claim if steps_from_median is some(other) {
    result.beyond_from_median == among_neighbours(other, seen, interval)
  } else {
    every shift in result.beyond_from_median { shift is none }
  }

  claim result.past_still == seen.past_still
  claim result.past_sound_still
    == Contrast(sound_steps(steps, is_sound), interval, advance).past_still

  contrast = Contrast(steps, interval, advance)
  Standout {
    beyond: among_neighbours(steps, contrast, interval),
    beyond_from_median: steps_from_median.map(other => among_neighbours(other, contrast, interval))
      else List<Shift?>.filled(steps.size, none),
    past_still: contrast.past_still,
    past_sound_still: Contrast(sound_steps(steps, is_sound), interval, advance).past_still,
  }
}

fn sound_steps(steps: [Shift?], is_sound: [Bool]) -> List<Shift?> {
  List.filled_by(steps.size, level => if is_sound[level] { steps[level] } else { none })
}

// A bystander is left out, or it would be the odd one among neighbours that have moved.
fn among_neighbours(steps: [Shift?], contrast: Contrast, interval: Interval) -> List<Shift?> {
  claim result.size == steps.size
  claim every level, shift in result {
    shift
      == if contrast.is_bystander[level] { none } else { beyond_neighbours(steps, interval)[level] }
  }

  beyond = beyond_neighbours(steps, interval)
  List.filled_by(steps.size, level => if contrast.is_bystander[level] {
    none
  } else {
    beyond[level]
  })
}

// Each step, less the median of those around it.
pub fn beyond_neighbours(steps: [Shift?], interval: Interval) -> List<Shift?> {
  claim result.size == steps.size
  claim every level, step in steps { (result[level] is none) == (step is none) }
  claim every level, step in steps {
    if step is some(own) and result[level] is some(beyond) {
      is_median(own - beyond, steps_around(steps, level, interval))
    }
  }

  List.filled_by(steps.size, level => {
    step = try steps[level]
    near = neighbourhood(level, steps.size, interval)
    step - median_beside(step, steps[near.low..near.high + 1].filter_map(other => other))
  })
}

spec fn steps_around(steps: [Shift?], level: Size, interval: Interval) -> [Shift] {
  near = neighbourhood(level, steps.size, interval)
  steps[near.low..near.high + 1].filter_map(other => other)
}

// At the edge of a thick layer the steps may split evenly, and then a level goes with its own side.
fn median_beside(own: Shift, take steps: List<Shift>) -> Shift {
  claim is_median(result, old steps)

  if steps.size % 2 == 0 { steps.push(own) }
  median(steps) else panic("an odd number of steps isn't none")
}
