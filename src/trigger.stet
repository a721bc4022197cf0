// One of the response plan's triggers, and what it makes of two surveys.
import time
import ./borehole { Borehole }
import ./layer { Layer }
import ./profile { Sum, step_at }
import ./survey { Survey }
import ./units { Depth, Shift }

pub type Days = Int where it > 0

// Without `days`, `amber` and `red` are movements since the baseline. With it, they're movements in
// a year, at the rate since a survey that's at least that much older.
pub data Trigger { layer: Layer, days: Days?, amber: Shift, red: Shift } where 0 < amber <= red

// An alarm's level, worst first. It has another name here, since a level is one of a hole's depths.
pub table Severity | title: Str {
  red              | "Red"
  amber            | "Amber"
  unknown          | "Unknown"
  clear            | "Clear"
}

// How far `depth` has moved past the bottom of a trigger's range. A rate has the days that it took.
pub data Figure { moved: Sum, depth: Depth, days: Days? }

const days_in_four_years = 1461
const whole_share = 1_000_000_000_000_000_000

// The figure's size as a fraction, so that a rate is compared without rounding.
fn Figure.size(self) -> (i128, i128) {
  distance = i128(@moved.shift).abs()
  if @days is some(days) { (distance * days_in_four_years, 4 * i128(days)) } else { (distance, 1) }
}

fn Figure.reaches(self, limit: Shift) -> Bool {
  (numerator, denominator) = @size()
  numerator >= limit * denominator
}

// The figure's size as a share of the red level, in parts of `whole_share`. It's rounded only once,
// so equal shares tie.
pub fn Trigger.share(self, figure: Figure?) -> i128 {
  (numerator, denominator) = figure?.size() else return 0
  numerator * whole_share / (@red * denominator)
}

pub fn Trigger.figure(self, hole: Borehole, from: Survey, to: Survey) -> Figure? {
  days: Days? = if @days is none {
    none
  } else {
    try Days.of(time.days_between(from.date, to.date))
  }

  depths = hole.depths[@layer.low..@layer.high + 1]
  (at, moved) = try furthest(depths.map(depth => step_at(from, to, depth, hole.interval)))
  Figure { moved, depth: depths[at], days }
}

// Sums the steps upward, and returns the sum that's furthest from zero, with its position.
fn furthest(steps: [Shift?]) -> (Size, Sum)? {
  var peak: (Size, Shift)? = none, total = 0
  for at, step in steps {
    total += step else continue
    if peak is none or (peak is some((_, shift)) and total.abs() > shift.abs()) {
      peak = (at, total)
    }
  }

  // A gap above the peak counts too, since the sum may have gone further there.
  (at, shift) = try peak
  (at, Sum { shift, is_certain: steps.all(step => step is not none) })
}

pub fn Trigger.severity(self, figure: Figure?) -> Severity {
  found = figure else return :unknown
  if found.reaches(@red) { return :red }
  if found.reaches(@amber) { return :amber }
  if found.moved.is_certain { :clear } else { :unknown }
}
