// Compares the straight line between two places with a distance or a pace. Rounding never decides:
// a clear call is made in floats, and a close one in whole numbers.

import big { Integer }
import ./track { Fix, Place }
import ./units { is_distance, is_pace, is_time }

// The line's length as floats give it, which the claims trust to a part in a billion.
pub spec fn rounded_metres(from: Place, to: Place) -> F64 {
  (east, north) = (to.x - from.x, to.y - from.y)
  (east * east + north * north).sqrt()
}

// The answer says whether the line is longer than `metres`, unless that's a close call.
spec fn is_right(answer: Bool, from: Place, to: Place, metres: F64) -> Bool {
  if answer {
    rounded_metres(from, to) >= 0.999_999_999 * metres
  } else {
    rounded_metres(from, to) <= 1.000_000_001 * metres
  }
}

// Whether the line between two places is longer than the distance.
pub fn is_longer(from: Place, to: Place, distance: F64) -> Bool {
  claim if from.is_valid() and to.is_valid() and is_distance(distance) {
    is_right(result, from, to, distance)
  }

  claim if from.is_valid() and from == to and is_distance(distance) { not result }

  exceeds(from, to, :distance(distance))
}

// Whether the line between two fixes, over the time between them, is faster than the pace, which is
// in metres an hour.
pub fn is_faster(from: Fix, to: Fix, pace: F64) -> Bool {
  require is_time(from.time), is_time(to.time)
  spec is_step = from.is_valid() and to.is_valid() and from.time < to.time and is_pace(pace)
  claim if is_step {
    is_right(result, from.place(), to.place(), pace * F64(to.time - from.time) / 3600.0)
  }

  claim if is_step and from.x == to.x and from.y == to.y { not result }

  exceeds(from.place(), to.place(), :covered(pace, to.time - from.time))
}

// A distance, or the length that a pace covers in some seconds, which a float may not hold exactly.
type Limit = distance(F64) | covered(F64, Int)

fn Limit.rounded(self) -> F64 {
  match self {
    :distance(metres) => metres
    :covered(pace, seconds) => pace * F64(seconds) / 3600.0
  }
}

inline fn exceeds(from: Place, to: Place, limit: Limit) -> Bool {
  claim if from.is_valid() and to.is_valid() and 1e-4 <= limit.rounded() <= 1e18 {
    is_right(result, from, to, limit.rounded())
  }

  (east, north) = (to.x - from.x, to.y - from.y)
  clearly_exceeds(east * east + north * north, limit.rounded())
    else exactly_exceeds(from, to, limit)
}

// Whether a line, given by its square, is longer than `metres`. It's none if rounding could decide.
fn clearly_exceeds(squared: F64, metres: F64) -> Bool? {
  spec is_in_range = 0.0 <= squared <= 1e20 and 1e-4 <= metres <= 1e18
  claim if is_in_range and result != false { squared.sqrt() >= 0.999_999_999 * metres }
  claim if is_in_range and result != true { squared.sqrt() <= 1.000_000_001 * metres }

  limit = metres * metres
  if (squared - limit).abs() > 1e-12 * limit { squared > limit } else { none }
}

fn exactly_exceeds(from: Place, to: Place, limit: Limit) -> Bool {
  // The line is multiplied by `scale`, so that the limit needn't be divided.
  (length, scale) = match limit {
    :distance(metres) => (in_least_units(metres), 1)
    :covered(pace, seconds) => (in_least_units(pace).mul_int(seconds), 3600)
  }

  east = in_least_units(to.x).sub(in_least_units(from.x)).mul_int(scale)
  north = in_least_units(to.y).sub(in_least_units(from.y)).mul_int(scale)
  east.mul(east).add(north.mul(north)).compare(length.mul(length)) > 0
}

// Every finite float is a whole number of 2^-1074.
fn in_least_units(value: F64) -> Integer {
  bits = value.bits()
  (exponent, fraction) = (Int((bits >> 52) & 0x7ff), Int(bits & ((1 << 52) - 1)))
  digits = if exponent == 0 { fraction } else { fraction + (1 << 52) }
  Integer.from_int(if value < 0.0 { -digits } else { digits }).shl(max(exponent - 1, 0))
}

// A line that goes `metres` north or south is at least that long, apart from rounding.
pub proof fn at_least_as_long_as_one_axis(from: Place, to: Place, metres: F64) {
  require from.is_valid(), to.is_valid(), 1.0 <= metres <= (to.y - from.y).abs()
  claim rounded_metres(from, to) >= 0.9999 * metres
}
