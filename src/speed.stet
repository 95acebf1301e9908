// Compares the speed between two fixes with a pace, in metres an hour.

import ./exact { is_clearly_longer, is_longer }
import ./track { Fix }
import ./units { is_pace, is_time }

spec fn rounded_metres(from: Fix, to: Fix) -> F64 {
  (east, north) = (to.x - from.x, to.y - from.y)
  (east * east + north * north).sqrt()
}

spec fn metres_at(pace: F64, from: Fix, to: Fix) -> F64 { pace * F64(to.time - from.time) / 3600.0 }

// Whether the straight line between two fixes, over the time between them, is faster than the pace.
pub fn is_faster(from: Fix, to: Fix, pace: F64) -> Bool {
  require is_time(from.time), is_time(to.time)
  claim if from.is_valid() and to.is_valid() and from.time < to.time and is_pace(pace) {
    if result {
      rounded_metres(from, to) >= 0.999_999_999 * metres_at(pace, from, to)
    } else {
      rounded_metres(from, to) <= 1.000_000_001 * metres_at(pace, from, to)
    }
  }

  claim if from.is_valid()
      and from.x == to.x
      and from.y == to.y
      and from.time < to.time
      and is_pace(pace) {
    not result
  }

  (east, north) = (to.x - from.x, to.y - from.y)
  at_pace = pace * F64(to.time - from.time) / 3600.0
  prove if from.is_valid() and to.is_valid() and from.time < to.time and is_pace(pace) {
    0.0 <= east * east + north * north <= 1e20 and 1e-4 <= at_pace <= 1e18
  }

  is_clearly_longer(east * east + north * north, at_pace)
    else is_longer((from.x, from.y), (to.x, to.y), pace, times: to.time - from.time, over: 3600)
}
