// Picks out the narrow layers in one survey, by how far they've moved past its still ground.
//
// An interval's neighbours can't always show that. Near an end of the hole, a gap or another layer,
// most of them may have moved too.
import ./borehole { Interval }
import ./layer { Layer }
import ./median { is_median, median }
import ./units { Shift }

// In millimetres. Movement that's spread evenly over more than this isn't narrow.
const thickest_zone = 5000

// Each list has an item for each level.
pub data Contrast {
  past_still: List<Shift?>,  // It's none unless the level is still, or in a narrow layer.
  is_bystander: List<Bool>,  // It has hardly moved, and lies beside a narrow layer.
}

pub spec fn is_even(steps: [Shift?]) -> Bool {
  every one in steps {
    every other in steps { one is none or other is none or one == other }
  }
}

pub fn Contrast.new(steps: [Shift?], interval: Interval, advance: Shift) -> Contrast {
  spec ground = still_ground(steps, interval, advance)
  claim result.past_still.size == steps.size and result.is_bystander.size == steps.size
  claim every level, step in steps { step is not none or result.past_still[level] is none }

  // An even lean leaves nothing past the still ground.
  claim if is_even(steps) {
    every shift in result.past_still { (shift else 0) == 0 }
  }

  // A bystander is within an advance of the still ground, or of zero in case an error has tilted
  // most of the hole.
  claim every level, step in steps {
    if result.is_bystander[level] {
      step is some(own) and min(own.abs(), (own - ground).abs()) < advance
    }
  }

  still = still_ground(steps, interval, advance)
  shifts = steps.map(step => step.map(own => own - still))
  var is_inside = List.filled(steps.size, false), is_near = List.filled(steps.size, false)
  for found in layers(shifts, interval, advance) {
    near = surroundings(found, steps.size, interval)
    is_inside[found.low..found.high + 1].fill(true)
    is_near[near.low..found.low].fill(true)
    is_near[found.high + 1..near.high + 1].fill(true)
  }

  Contrast {
    past_still: List.filled_by(steps.size, level => {
      shift = try shifts[level]
      if is_inside[level] or shift.abs() < advance { some(shift) } else { none }
    }),
    is_bystander: List.filled_by(steps.size, level => {
      is_near[level] and steps[level] is some(own) and min(own.abs(), (own - still).abs()) < advance
    }),
  }
}

// The step of ground that hasn't moved, which isn't zero if the probe leans. It's the median, but
// in a short survey that may be a narrow layer's. So unless thicker ground shares it, the levels
// that weren't read count as unmoved.
fn still_ground(steps: [Shift?], interval: Interval, advance: Shift) -> Shift {
  // It's a step that was read.
  claim if any step in steps { step is not none } {
    any step in steps { step == result }
  }

  // If most of the hole has moved exactly alike, it's that step.
  claim every usual: Shift {
    if 2 * steps.count(step => step == usual) > steps.size { result == usual }
  }

  known = steps.filter_map(step => step)
  of_read = median(known) else return 0
  is_shared = steps.map(step => step is some(own) and (own - of_read).abs() < advance)
  is_thick = layer.runs(is_shared).any(run => not is_narrow(run, interval))
  middle = if is_thick {
    of_read
  } else {
    median(steps.map(step => step else 0)) else panic("a step was read")
  }

  prove every usual: Shift {
    if 2 * steps.count(step => step == usual) > steps.size { middle == usual and known.has(usual) }
  } by {
    most_steps_give_the_median(steps, usual, middle)
  }

  known.min_by(step => ((step - middle).abs(), step.abs())) else panic("a step was read")
}

proof fn most_steps_give_the_median(steps: [Shift?], usual: Int, middle: Int) {
  claim if 2 * steps.count(step => step == usual) > steps.size
      and (is_median(middle, steps.filter_map(step => step))
        or is_median(middle, steps.map(step => step else 0))) {
    middle == usual
  }

  counts_carry_over(steps, usual)
}

proof fn counts_carry_over(steps: [Shift?], usual: Int) {
  spec count = steps.count(step => step == usual)
  claim steps.filter_map(step => step).count(step => step == usual) == count
  claim steps.map(step => step else 0).count(step => step == usual) >= count
}

fn is_narrow(levels: Layer, interval: Interval) -> Bool {
  (levels.high - levels.low + 1) * interval <= thickest_zone
}

// A level that was read, and how far it has moved past the still ground.
data Point { level: Size, shift: Shift }

fn extent(points: [Point]) -> Layer {
  Layer.between(points[0].level, points[points.size - 1].level)
}

// A narrow layer has all moved one way by an advance or more. It has a sharp edge against still
// ground, unlike the ends of a gradual drift. One with two such edges is listed twice.
fn layers(shifts: [Shift?], interval: Interval, advance: Shift) -> List<Layer> {
  var points = List<Point>(), found = List<Layer>(), start = 0
  for level, shift in shifts {
    if shift is some(known) { points.push(Point { level, shift: known }) }
  }

  for stretch in points.chunks_by(point => (point.shift >= advance, point.shift <= -advance)) {
    end = start + stretch.size
    if stretch[0].shift.abs() >= advance {
      (lower, upper) = end_layers(stretch, interval, advance)
      if start > 0 and is_edge(points[start], points[start - 1], advance) { found.push(lower) }
      if end < points.size and is_edge(points[end - 1], points[end], advance) { found.push(upper) }
    }

    start = end
  }

  found.filter(levels => is_narrow(levels, interval))
}

fn is_edge(inside: Point, outside: Point, advance: Shift) -> Bool {
  outside.shift.abs() < advance and is_sharp(inside, outside, advance)
}

fn is_sharp(one: Point, other: Point, advance: Shift) -> Bool {
  (one.shift - other.shift).abs() >= advance
}

// The layers at the foot and the top of a stretch that has moved one way. They're the same, unless
// it's thick and breaks at just one place.
fn end_layers(stretch: [Point], interval: Interval, advance: Shift) -> (Layer, Layer) {
  whole = extent(stretch)
  if is_narrow(whole, interval) { return (whole, whole) }

  var breaks = List<Size>()
  for at in 1..stretch.size {
    if is_gap_under(stretch, at) or is_sharp(stretch[at - 1], stretch[at], advance) {
      breaks.push(at)
    }
  }

  // One interval that touches a thick layer is only its edge.
  [split] = breaks else return (whole, whole)
  if min(split, stretch.size - split) == 1 and not is_gap_under(stretch, split) {
    return (whole, whole)
  }

  (extent(stretch[..split]), extent(stretch[split..]))
}

// One missing reading doesn't count, or it would make narrow layers of a thick one.
fn is_gap_under(points: [Point], at: Int) -> Bool { points[at].level - points[at - 1].level > 2 }

// A layer and all its levels' neighbours.
pub fn surroundings(around: Layer, levels: Size, interval: Interval) -> Layer {
  require around.high < levels
  claim every other in 0..levels {
    result.has(other) == ((max(around.low - other, other - around.high) - 1) * interval < 5000)
  }

  Layer {
    low: neighbourhood(around.low, levels, interval).low,
    high: neighbourhood(around.high, levels, interval).high,
  }
}

// It's cut short at an end of the hole. If it slid inward, still ground beside a thick moving layer
// would be the odd one out.
pub fn neighbourhood(level: Size, levels: Size, interval: Interval) -> Layer {
  require level < levels
  claim result.high < levels

  // Whatever the interval, two levels are neighbours just when under 5 m of ground is between them.
  claim every other in 0..levels {
    result.has(other) == (((other - level).abs() - 1) * interval < 5000)
  }

  reach = thickest_zone.ceil_div(interval)
  Layer { low: max(level - reach, 0), high: min(level + reach, levels - 1) }
}
