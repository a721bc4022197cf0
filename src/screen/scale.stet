// Round numbers for the ends of a scale: 1, 2, 5, 10 and so on.

const leading_digits = [1.0, 2.0, 5.0]

// A scale doesn't shrink below 2 mm by itself, so that noise in a still hole looks small.
const smallest_rung = 1

fn rung_value(rung: Int) -> F64 {
  leading_digits[rung.floor_mod(3)] * 10.0.powi(rung.floor_div(3))
}

// The least round number that holds `largest`, and then `gain` round numbers less.
pub fn reaching(largest: F64, gain: Int = 0) -> F64 {
  var rung = smallest_rung
  while rung_value(rung) < largest { rung += 1 }
  rung_value(rung - gain)
}

pub fn label(value: F64) -> Text { value.to_fixed(4).without_trailing_zeros() }

expect reaching(0.0) == 2.0 and reaching(20.0) == 20.0 and reaching(20.1) == 50.0
expect label(reaching(30.0, gain: 2)) == "10" and label(reaching(1.0, gain: 3)) == "0.2"
