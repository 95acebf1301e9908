// Screens a record for wild fixes. Each fix is judged among five in a row, and is wild if it's too
// far from their middle. That's a median, so one or two bad fixes can't drag it along with them.

import math
import ./track { Fix }
import ./units { is_coordinate, is_wild_distance }

// The rule. The functions that it shares with the code have claims of their own.
pub spec fn is_wild(fixes: [Fix], at: Int, distance: F64) -> Bool {
  if fixes.size < 5 or not 0 <= at < fixes.size { return false }
  five = if at < 2 {
    fixes[..5]
  } else if at >= fixes.size - 2 {
    fixes[fixes.size - 5..]
  } else {
    fixes[at - 2..at + 3]
  }

  is_further(fixes[at], middle_of(five), distance)
}

pub spec fn are_marked(fixes: [Fix], distance: F64, marks: [u8]) -> Bool {
  marks.size == fixes.size and every at in 0..fixes.size {
    marks[at] == if is_wild(fixes, at, distance) { 1 } else { 0 }
  }
}

spec fn is_median(five: [F64], middle: F64) -> Bool {
  five.count(value => value <= middle) >= 3 and five.count(value => value >= middle) >= 3
}

// Sets each fix's mark to 1 if it's wild and to 0 if it isn't, and returns how many are wild.
pub fn mark(fixes: [Fix], distance: F64, edit marks: [u8]) -> Int {
  require marks.size == fixes.size
  claim are_marked(fixes, distance, marks)
  claim result == marks.count(mark => mark == 1)

  var count = 0
  for at, fix in fixes {
    if fixes.size >= 5 and is_further(fix, middle_of(five_around(fixes, at)), distance) {
      marks[at] = 1
      count += 1
    } else {
      marks[at] = 0
    }
  }

  count
}

fn five_around(fixes: [Fix], at: Int) -> [Fix] {
  require 0 <= at < fixes.size, fixes.size >= 5

  // The fixes at each end of the record share its first or last five.
  start = (at - 2).clamp(0, fixes.size - 5)
  fixes[start..start + 5]
}

fn middle_of(five: [Fix]) -> (F64, F64) {
  require five.size == 5
  claim if every fix in five { fix.is_valid() } {
    is_median(five.map(fix => fix.x), result.0) and is_median(five.map(fix => fix.y), result.1)
  }

  (median(five.map(fix => fix.x)), median(five.map(fix => fix.y)))
}

fn median(five: [F64]) -> F64 {
  require five.size == 5
  claim if every value in five { is_coordinate(value) } { is_median(five, result) }

  sorted = five.sorted()
  spec middle = sorted[2]
  prove if every value in five { is_coordinate(value) } { is_median(five, middle) } by {
    prove every value in sorted { is_coordinate(value) }
    prove sorted[0] <= sorted[1] <= sorted[2] <= sorted[3] <= sorted[4]
    prove is_median(sorted, middle)
    prove is_permutation(sorted, five)
  }

  sorted[2]
}

// Whether a fix is further than `distance` from a place, in a straight line.
fn is_further(fix: Fix, place: (F64, F64), distance: F64) -> Bool {
  spec squares = (fix.x - place.0).powi(2) + (fix.y - place.1).powi(2)
  claim if fix.is_valid()
      and is_coordinate(place.0)
      and is_coordinate(place.1)
      and is_wild_distance(distance) {
    if result {
      squares.sqrt() >= 0.999_999_999 * distance
    } else {
      squares.sqrt() <= 1.000_000_001 * distance
    }
  }

  (x, y) = place
  (east, north) = (fix.x - x, fix.y - y)
  (squared, limit) = (east * east + north * north, distance * distance)
  if (squared - limit).abs() > 1e-12 * limit { return squared > limit }

  // Rounding could decide a call this close, so the squares are multiplied out and added exactly.
  math.exact_dot(
    [fix.x, -2.0 * fix.x, x, fix.y, -2.0 * fix.y, y, -distance],
    [fix.x, x, x, fix.y, y, y, distance],
  ) > 0.0
}
