// Depths, tilts and shifts. All are whole numbers of a small unit, so that their sums are exact.

// Millimetres below the top of the hole. The limit is several times the height of any dam.
pub type Depth = Int where 0 <= it <= 2_000_000

// The sine of the probe's tilt from vertical, where `full_sine` stands for 1.
pub type Sine = Int where -full_sine <= it <= full_sine
pub const full_sine = 100_000_000

// What a probe would read if it lay flat. A reading is this times the sine of the tilt.
pub type Constant = Int where 1 <= it <= full_sine
pub const usual_constant: Constant = 25_000

// A sideways distance in picometres, which is positive toward A0.
pub type Shift = Int
pub const millimetre: Shift = 1_000_000_000

pub type Metres = Decimal(3)

// Its units are a Shift's.
pub type Millimetres = Decimal(9)

pub fn parse_metres(text: Str) -> Depth? {
  length = try Metres.read(text.trim())
  Depth.of(length.units)
}

// A depth in metres, with one decimal place or as many more as it needs.
pub fn metres(depth: Int) -> Text {
  text = Metres.units(depth).text().without_trailing_zeros()
  if text.has('.') { text } else { "{text}.0" }
}

pub fn in_mm(shift: Shift) -> F64 { F64(shift) / F64(millimetre) }

pub fn exact_mm(shift: Shift) -> Text { Millimetres.units(shift).text().without_trailing_zeros() }

// A number to one decimal place, with its sign unless it rounds to zero.
pub fn signed(number: F64) -> Text {
  digits = number.abs().to_fixed(1)
  if digits == "0.0" { digits } else if number < 0.0 { "-{digits}" } else { "+{digits}" }
}

// Returns none if no tilt could give this reading.
pub fn sine_of(reading: F64, constant: Constant) -> Sine? {
  (reading / F64(constant) * F64(full_sine)).round().to_int(-full_sine, full_sine)
}

// A sum or a difference of sines, in the units that the probe reads.
pub fn as_reading(sine: Int, constant: Constant) -> Text {
  places = if constant >= 1000 { 2 } else { 6 }
  reading = F64(sine) * F64(constant) / F64(full_sine)
  sign = if sine > 0 { "+" } else { "" }
  "{sign}{reading.to_fixed(places).without_trailing_zeros()}"
}

expect parse_metres(" 12.50") == 12_500 and parse_metres("2000") == 2_000_000
expect parse_metres(each("", "-0.5", "2000.001", "1.0005", "deep")) is none
expect metres(12_000) == "12.0" and metres(12_250) == "12.25" and metres(0) == "0.0"
expect exact_mm(100 * millimetre) == "100" and exact_mm(millimetre / 40) == "0.025"
expect signed(1.26) == "+1.3" and signed(-1.26) == "-1.3" and signed(-0.04) == "0.0"
expect sine_of(-12_500.0, 25_000) == -full_sine / 2 and sine_of(25_001.0, 25_000) is none
expect as_reading(40_000, 25_000) == "+10" and as_reading(-40_000, 1) == "-0.0004"
