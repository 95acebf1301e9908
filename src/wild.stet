// Screens a record for wild fixes. Each fix is judged among five in a row, and is wild if it's too
// far from their middle. That's a median, so one or two bad fixes can't drag it along with them.

import ./lines { is_longer }
import ./track { Fix, Place }
import ./units { is_coordinate, is_distance }

// The rule. The functions that it shares with the code have claims of their own.
pub spec fn is_wild(fixes: [Fix], at: Int, distance: F64) -> Bool {
  if fixes.size < 5 or not 0 <= at < fixes.size { return false }
  five = if at < 2 {
    fixes[..5]
  } else if at >= fixes.size - 2 {
    fixes[fixes.size - 5..]
  } else {
    fixes[at - 2..at + 3]
  }

  is_longer(middle_of(five), fixes[at].place(), distance)
}

pub spec fn are_marked(fixes: [Fix], distance: F64, marks: [u8]) -> Bool {
  marks.size == fixes.size and every at in 0..fixes.size {
    marks[at] == if is_wild(fixes, at, distance) { 1 } else { 0 }
  }
}

spec fn is_median(five: [F64], middle: F64) -> Bool {
  five.count(value => value <= middle) >= 3 and five.count(value => value >= middle) >= 3
}

// Sets each fix's mark to 1 if it's wild and to 0 if it isn't, and returns how many are wild.
pub fn mark(fixes: [Fix], distance: F64, edit marks: [u8]) -> Int {
  require marks.size == fixes.size
  claim are_marked(fixes, distance, marks)
  claim result == marks.count(mark => mark == 1)

  var count = 0
  for at, fix in fixes {
    if fixes.size >= 5 and is_longer(middle_of(five_around(fixes, at)), fix.place(), distance) {
      marks[at] = 1
      count += 1
    } else {
      marks[at] = 0
    }
  }

  count
}

fn five_around(fixes: [Fix], at: Int) -> [Fix] {
  require 0 <= at < fixes.size, fixes.size >= 5

  // The fixes at each end of the record share its first or last five.
  start = (at - 2).clamp(0, fixes.size - 5)
  fixes[start..start + 5]
}

fn middle_of(five: [Fix]) -> Place {
  require five.size == 5
  claim if every fix in five { fix.is_valid() } {
    is_median(five.map(fix => fix.x), result.x) and is_median(five.map(fix => fix.y), result.y)
  }

  Place { x: median(five.map(fix => fix.x)), y: median(five.map(fix => fix.y)) }
}

fn median(five: [F64]) -> F64 {
  require five.size == 5
  claim if every value in five { is_coordinate(value) } { is_median(five, result) }

  sorted = five.sorted()
  spec middle = sorted[2]
  prove if every value in five { is_coordinate(value) } { is_median(five, middle) } by {
    prove every value in sorted { is_coordinate(value) }
    prove sorted[0] <= sorted[1] <= sorted[2] <= sorted[3] <= sorted[4]
    prove is_median(sorted, middle)
    prove is_permutation(sorted, five)
  }

  sorted[2]
}

// A failed fix can't hide among good ones. It's wild if it's too far south of three of the five
// around it, as one at (0, 0) is, wherever the other one lies.
pub proof fn a_failed_fix_is_wild(fixes: [Fix], at: Int, distance: F64, line: F64) {
  require track.is_valid(fixes), is_distance(distance), 2 <= at < fixes.size - 2
  require fixes[at - 2..at + 3].count(fix => fix.y >= line) >= 3
  require is_coordinate(line), fixes[at].y - line <= -1.001 * distance
  claim is_wild(fixes, at, distance)

  five = fixes[at - 2..at + 3]
  middle_is_in_range(five)
  middle = middle_of(five)
  prove middle.y >= line
  prove fixes[at].y - middle.y <= -1.0005 * distance
  lines.at_least_as_long_as_one_axis(middle, fixes[at].place(), 1.0005 * distance)
  prove lines.rounded_metres(middle, fixes[at].place()) > 1.000_000_001 * distance
  prove is_longer(middle, fixes[at].place(), distance)
}

// A real journey isn't taken for a fault, however fast it is. A fix is never wild if the animal
// doesn't turn back along either axis, from two fixes before it to two after.
pub proof fn steady_travel_is_not_wild(fixes: [Fix], at: Int, distance: F64) {
  require track.is_valid(fixes), is_distance(distance), 2 <= at < fixes.size - 2
  require is_one_way(fixes[at - 2..at + 3].map(fix => fix.x))
  require is_one_way(fixes[at - 2..at + 3].map(fix => fix.y))
  claim not is_wild(fixes, at, distance)

  five = fixes[at - 2..at + 3]
  middle = middle_of(five)
  one_way_median(five.map(fix => fix.x), middle.x)
  one_way_median(five.map(fix => fix.y), middle.y)

  // The fix is the middle of its own five, so the line between them has no length.
  prove middle.x == fixes[at].x and middle.y == fixes[at].y
}

spec fn is_one_way(five: [F64]) -> Bool {
  five.size == 5
    and (five[0] <= five[1] <= five[2] <= five[3] <= five[4]
      or five[0] >= five[1] >= five[2] >= five[3] >= five[4])
}

proof fn one_way_median(five: [F64], middle: F64) {
  require is_one_way(five), is_median(five, middle)
  claim middle == five[2]
}

proof fn middle_is_in_range(five: [Fix]) {
  require five.size == 5, every fix in five { fix.is_valid() }
  claim middle_of(five).is_valid()
}
