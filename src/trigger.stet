// One of the response plan's triggers, and what it makes of two surveys.
import time
import ./borehole { Borehole }
import ./layer { Layer, is_all_read }
import ./profile { Sum, step_at }
import ./survey { Survey }
import ./units { Depth, Shift }

pub type Days = Int where it > 0

// Without `days`, `amber` and `red` are movements since the baseline. With it, they're movements in
// a year, at the rate since a survey that's at least that much older.
pub data Trigger { layer: Layer, days: Days?, amber: Shift, red: Shift } where 0 < amber <= red

// An alarm's level, worst first. It has another name here, since a level is one of a hole's depths.
pub table Severity | title: Str {
  red              | "Red"
  amber            | "Amber"
  unknown          | "Unknown"
  clear            | "Clear"
}

// How far `depth` has moved past the bottom of a trigger's range. A rate has the days that it took.
pub data Figure { moved: Sum, depth: Depth, days: Days? }

const days_in_four_years = 1461
const whole_share = 1_000_000_000_000_000_000

// The figure's size as a fraction, so that a rate is compared without rounding.
fn Figure.size(self) -> (i128, i128) {
  distance = i128(@moved.shift).abs()
  if @days is some(days) { (distance * days_in_four_years, 4 * i128(days)) } else { (distance, 1) }
}

fn Figure.reaches(self, limit: Shift) -> Bool {
  (numerator, denominator) = @size()
  numerator >= limit * denominator
}

// The figure's size as a share of the red level, in parts of `whole_share`. It's rounded only once,
// so equal shares tie.
pub fn Trigger.share(self, figure: Figure?) -> i128 {
  (numerator, denominator) = figure?.size() else return 0
  numerator * whole_share / (@red * denominator)
}

pub fn Trigger.figure(self, hole: Borehole, from: Survey, to: Survey) -> Figure? {
  require @layer.high < hole.depths.size

  spec range = hole.depths[@layer.low..@layer.high + 1]
  spec steps = range.map(depth => step_at(from, to, depth, hole.interval))
  spec passed = time.days_between(from.date, to.date)
  claim (result is none) == (steps.all(step => step is none) or (@days is not none and passed <= 0))
  claim if result is some(found) {
    furthest(steps) is some((at, moved)) and found.moved == moved and found.depth == range[at]
  }

  claim if result is some(found) {
    if @days is none { found.days is none } else { found.days is some(days) and days == passed }
  }

  // It's certain just when both surveys read all of the range.
  claim (result is some(found) and found.moved.is_certain)
    == (is_all_read(hole, @layer, from)
      and is_all_read(hole, @layer, to)
      and (@days is none or passed > 0))

  days: Days? = if @days is none {
    none
  } else {
    try Days.of(time.days_between(from.date, to.date))
  }

  depths = hole.depths[@layer.low..@layer.high + 1]
  (at, moved) = try furthest(depths.map(depth => step_at(from, to, depth, hole.interval)))
  Figure { moved, depth: depths[at], days }
}

spec fn sum_to(steps: [Shift?], at: Int) -> Int { steps[..at + 1].sum(step => step else 0) }

// Sums the steps upward, and returns the sum that's furthest from zero, with its position.
fn furthest(steps: [Shift?]) -> (Size, Sum)? {
  claim (result is none) == steps.all(step => step is none)
  claim if result is some((at, moved)) {
    at < steps.size
      and steps[at] is not none
      and moved.shift == sum_to(steps, at)
      and moved.is_certain == steps.all(step => step is not none)
  }

  // No depth that was read has moved further, and no deeper one as far.
  claim if result is some((at, moved)) {
    every other, step in steps {
      if step is not none {
        sum_to(steps, other).abs() < moved.shift.abs()
          or (other >= at and sum_to(steps, other).abs() == moved.shift.abs())
      }
    }
  }

  var peak: (Size, Shift)? = none, total = 0
  for at, step in steps {
    invariant total == sum_to(steps, at - 1)
    invariant every other in 0..at {
      if steps[other] is not none {
        peak is some((best, shift))
          and (sum_to(steps, other).abs() < shift.abs()
            or (other >= best and sum_to(steps, other).abs() == shift.abs()))
      }
    }

    total += step else continue
    if peak is none or (peak is some((_, shift)) and total.abs() > shift.abs()) {
      peak = (at, total)
    }
  }

  // A gap above the peak counts too, since the sum may have gone further there.
  (at, shift) = try peak
  (at, Sum { shift, is_certain: steps.all(step => step is not none) })
}

// A year is 365.25 days.
pub spec fn is_under(found: Figure, limit: Int) -> Bool {
  if found.days is some(days) {
    found.moved.shift.abs() * 36_525 < limit * days * 100
  } else {
    found.moved.shift.abs() < limit
  }
}

pub fn Trigger.severity(self, figure: Figure?) -> Severity {
  claim (result == :red) == (figure is some(found) and not is_under(found, @red))
  claim (result is :red | :amber) == (figure is some(found) and not is_under(found, @amber))
  claim (result == :clear)
    == (figure is some(found) and found.moved.is_certain and is_under(found, @amber))

  found = figure else return :unknown
  if found.reaches(@red) { return :red }
  if found.reaches(@amber) { return :amber }
  if found.moved.is_certain { :clear } else { :unknown }
}
