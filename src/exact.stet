// Compares lengths without letting rounding decide: in floats where that's safe, and otherwise in
// whole numbers.

import big { Integer }

// Whether a line, given by its square, is longer than `metres`. It's none if rounding could decide.
pub fn is_clearly_longer(squared: F64, metres: F64) -> Bool? {
  spec is_in_range = 0.0 <= squared <= 1e20 and 1e-4 <= metres <= 1e18
  claim if is_in_range and result != false { squared.sqrt() >= 0.999_999_999 * metres }
  claim if is_in_range and result != true { squared.sqrt() <= 1.000_000_001 * metres }

  limit = metres * metres
  if (squared - limit).abs() > 1e-12 * limit { squared > limit } else { none }
}

// Whether the straight line between two places is longer than `metres` times a fraction.
pub fn is_longer(
  from: (F64, F64),
  to: (F64, F64),
  metres: F64,
  times: Int = 1,
  over: Int = 1,
) -> Bool {
  east = in_least_units(to.0).sub(in_least_units(from.0)).mul_int(over)
  north = in_least_units(to.1).sub(in_least_units(from.1)).mul_int(over)
  limit = in_least_units(metres).mul_int(times)
  east.mul(east).add(north.mul(north)).compare(limit.mul(limit)) > 0
}

// Every finite float is a whole number of 2^-1074.
fn in_least_units(value: F64) -> Integer {
  bits = value.bits()
  (exponent, fraction) = (Int((bits >> 52) & 0x7ff), Int(bits & ((1 << 52) - 1)))
  digits = if exponent == 0 { fraction } else { fraction + (1 << 52) }
  Integer.from_int(if value < 0.0 { -digits } else { digits }).shl(max(exponent - 1, 0))
}
