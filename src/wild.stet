// Screens a record for wild fixes. Each fix is judged among five in a row, and is wild if it's too
// far from their middle. That's a median, so one or two bad fixes can't drag it along with them.

import math
import ./track { Fix }

// Sets each fix's mark to 1 if it's wild and to 0 if it isn't, and returns how many are wild.
pub fn mark(fixes: [Fix], distance: F64, edit marks: [u8]) -> Int {
  require marks.size == fixes.size

  var count = 0
  for at, fix in fixes {
    if fixes.size >= 5 and is_further(fix, middle_around(fixes, at), distance) {
      marks[at] = 1
      count += 1
    } else {
      marks[at] = 0
    }
  }

  count
}

fn middle_around(fixes: [Fix], at: Int) -> (F64, F64) {
  require 0 <= at < fixes.size, fixes.size >= 5

  // The fixes at each end of the record share its first or last five.
  start = (at - 2).clamp(0, fixes.size - 5)
  five = fixes[start..start + 5]
  (median(five.map(fix => fix.x)), median(five.map(fix => fix.y)))
}

fn median(five: [F64]) -> F64 {
  require five.size == 5

  five.sorted()[2]
}

// Whether a fix is further than `distance` from a place, in a straight line.
fn is_further(fix: Fix, place: (F64, F64), distance: F64) -> Bool {
  (x, y) = place
  (east, north) = (fix.x - x, fix.y - y)
  (squared, limit) = (east * east + north * north, distance * distance)
  if (squared - limit).abs() > 1e-12 * limit { return squared > limit }

  // Rounding could decide a call this close, so the squares are multiplied out and added exactly.
  math.exact_dot(
    [fix.x, -2.0 * fix.x, x, fix.y, -2.0 * fix.y, y, -distance],
    [fix.x, x, x, fix.y, y, y, distance],
  ) > 0.0
}
