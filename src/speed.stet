// Compares the speed between two fixes with a pace, in metres an hour.

import big { Integer }
import ./track { Fix }
import ./units { is_pace }

// Whether the straight line between two fixes, over the time between them, is faster than the pace.
pub fn is_faster(from: Fix, to: Fix, pace: F64) -> Bool {
  proved require from.is_valid(), to.is_valid(), is_pace(pace)

  (east, north) = (to.x - from.x, to.y - from.y)
  at_pace = pace * F64(to.time - from.time) / 3600.0
  (squared, limit) = (east * east + north * north, at_pace * at_pace)
  if (squared - limit).abs() > 1e-12 * limit { return squared > limit }

  // Rounding could decide a call this close.
  is_exactly_faster(from, to, pace)
}

fn is_exactly_faster(from: Fix, to: Fix, pace: F64) -> Bool {
  east = in_least_units(to.x).sub(in_least_units(from.x)).mul_int(3600)
  north = in_least_units(to.y).sub(in_least_units(from.y)).mul_int(3600)
  at_pace = in_least_units(pace).mul_int(to.time - from.time)
  east.mul(east).add(north.mul(north)).compare(at_pace.mul(at_pace)) > 0
}

// Every finite float is a whole number of 2^-1074.
fn in_least_units(value: F64) -> Integer {
  bits = value.bits()
  (exponent, fraction) = (Int((bits >> 52) & 0x7ff), Int(bits & ((1 << 52) - 1)))
  digits = if exponent == 0 { fraction } else { fraction + (1 << 52) }
  Integer.from_int(if value < 0.0 { -digits } else { digits }).shl(max(exponent - 1, 0))
}
