// Round numbers for the ends of a scale: 1, 2, 5, 10 and so on.
import /src/profile { Sum }
import /src/units { Shift }
import ./plot { Ink }

const leading_digits = [1.0, 2.0, 5.0]

// A scale doesn't shrink below 2 mm by itself, so that noise in a still hole looks small.
const smallest_rung = 1

fn rung_value(rung: Int) -> F64 {
  leading_digits[rung.floor_mod(3)] * 10.0.powi(rung.floor_div(3))
}

// The least round number that holds `largest`, and then `gain` round numbers less.
pub fn reaching(largest: F64, gain: Int = 0) -> F64 {
  var rung = smallest_rung
  while rung_value(rung) < largest { rung += 1 }
  rung_value(rung - gain)
}

pub fn label(value: F64) -> Text { value.to_fixed(4).without_trailing_zeros() }

// One axis of a chart, from `low` to `high` millimetres. It always has zero on it.
pub type Scale { low: F64, high: F64, pub readonly dots: Size }

pub fn Scale.new(least: Shift, greatest: Shift, gain: Int, dots: Size) -> Scale {
  require dots > 0

  Scale {
    low: -reaching(-units.in_mm(least), gain),
    high: reaching(units.in_mm(greatest), gain),
    dots,
  }
}

pub fn Scale.zero(self) -> Int { @dot_at(0.0) }

// A value that wasn't read is put at zero, where its ink makes it a question mark.
pub fn Scale.dot(self, value: Sum?) -> Int { @dot_at(units.in_mm(value?.shift else 0)) }

fn Scale.dot_at(self, mm: F64) -> Int {
  ((mm - @low) / (@high - @low) * F64(@dots - 1)).round().to_int_clamped(0, @dots - 1)
}

pub fn Scale.ink(self, value: Sum?) -> Ink {
  claim (result != :uncertain) == (value is some(sum) and sum.is_certain)

  known = value else return :uncertain
  if not known.is_certain { return :uncertain }
  if @low <= units.in_mm(known.shift) <= @high { :solid } else { :off_scale }
}

pub fn Scale.low_label(self) -> Text { label(@low) }

pub fn Scale.high_label(self) -> Text { "+{label(@high)}" }

expect reaching(0.0) == 2.0 and reaching(20.0) == 20.0 and reaching(20.1) == 50.0
expect label(reaching(30.0, gain: 2)) == "10" and label(reaching(1.0, gain: 3)) == "0.2"
