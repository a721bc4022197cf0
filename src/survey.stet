// One trip of the probe down a borehole, as it was recorded.
import time { Date }
import ./units { Constant, Depth, Sine }

// `sine` is none if the reading is missing: blank, not a number, beyond any tilt, or half of an
// error code.
pub type Reading { pub readonly raw: Text, pub readonly sine: Sine? }

pub fn Reading.new(recorded: Str, constant: Constant) -> Reading {
  // A reading keeps the text that was recorded, whether or not it can be used.
  claim result.raw == recorded

  number = recorded.trim().to_float() else return Reading { raw: recorded, sine: none }
  Reading { raw: recorded, sine: units.sine_of(number, constant) }
}

// The two readings at one depth. Reversing the probe flips the sign of the tilt, but not of the
// probe's own offset.
pub data Pair { a0: Reading, a180: Reading }

// A logger that fails writes one of these for both readings.
const error_codes: List<F64> = [-9999.0, 9999.0]

pub fn Pair.new(a0: Str, a180: Str, constant: Constant) -> Pair {
  claim result.a0.raw == a0 and result.a180.raw == a180

  // An error code gives neither a tilt nor a checksum, and every other pair is used as it reads.
  claim if is_error_code(a0, a180) {
    result.difference() is none and result.checksum() is none
  } else {
    result.a0 == Reading(a0, constant) and result.a180 == Reading(a180, constant)
  }

  if is_error_code(a0, a180) {
    return Pair { a0: Reading { raw: a0, sine: none }, a180: Reading { raw: a180, sine: none } }
  }

  Pair { a0: Reading(a0, constant), a180: Reading(a180, constant) }
}

fn is_error_code(a0: Str, a180: Str) -> Bool {
  a0.trim().to_float() is some(code) and error_codes.has(code) and a180.trim().to_float() == code
}

// Twice the sine of the tilt.
pub fn Pair.difference(self) -> Int? { (try @a0.sine) - (try @a180.sine) }

// Twice the probe's offset, which a sound probe keeps the same at every depth and date.
pub fn Pair.checksum(self) -> Int? { (try @a0.sine) + (try @a180.sine) }

// `label` tells apart surveys of the same day, and is usually empty.
pub data Survey { date: Date, label: Text = "", pairs: Map<Depth, Pair> = Map() }

pub fn Survey.name(self) -> Text {
  if @label.is_empty() { "{@date}" } else { "{@date} {@label}" }
}

pub fn Survey.has_read(self, depth: Depth) -> Bool { @pairs.get(depth)?.difference() is not none }
