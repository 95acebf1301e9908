// Compares the speed between two fixes with a pace, in metres an hour.

import ./exact
import ./track { Fix }
import ./units { is_pace, is_time }

spec fn rounded_metres(from: Fix, to: Fix) -> F64 {
  (east, north) = (to.x - from.x, to.y - from.y)
  (east * east + north * north).sqrt()
}

spec fn metres_at(pace: F64, from: Fix, to: Fix) -> F64 { pace * F64(to.time - from.time) / 3600.0 }

// Whether the straight line between two fixes, over the time between them, is faster than the pace.
pub fn is_faster(from: Fix, to: Fix, pace: F64) -> Bool {
  require is_time(from.time), is_time(to.time)
  claim if from.is_valid() and to.is_valid() and from.time < to.time and is_pace(pace) {
    if result {
      rounded_metres(from, to) >= 0.999_999_999 * metres_at(pace, from, to)
    } else {
      rounded_metres(from, to) <= 1.000_000_001 * metres_at(pace, from, to)
    }
  }

  claim if from.is_valid()
      and from.x == to.x
      and from.y == to.y
      and from.time < to.time
      and is_pace(pace) {
    not result
  }

  (east, north) = (to.x - from.x, to.y - from.y)
  at_pace = pace * F64(to.time - from.time) / 3600.0
  prove if from.is_valid() and to.is_valid() and from.time < to.time and is_pace(pace) {
    0.0 <= east * east + north * north <= 1e20 and 1e-4 <= at_pace <= 1e18
  }

  is_clearly_longer(east * east + north * north, at_pace) else exact.is_longer(
    (from.x, from.y),
    (to.x, to.y),
    pace,
    times: to.time - from.time,
    over: 3600,
  )
}

// Whether a line, given by its square, is longer than `metres`. It's none if rounding could decide.
fn is_clearly_longer(squared: F64, metres: F64) -> Bool? {
  spec is_in_range = 0.0 <= squared <= 1e20 and 1e-4 <= metres <= 1e18
  claim if is_in_range and result != false { squared.sqrt() >= 0.999_999_999 * metres }
  claim if is_in_range and result != true { squared.sqrt() <= 1.000_000_001 * metres }

  limit = metres * metres
  if (squared - limit).abs() > 1e-12 * limit { squared > limit } else { none }
}
