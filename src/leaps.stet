// Screens a record for leaps, which are steps that no animal could have made. They give away a run
// of bad fixes that's too long for any of them to be wild.

import ./speed { is_faster }
import ./steps
import ./track { Fix }
import ./units { is_time }
import ./wild { is_further }

// The rule, for step `at`. The functions that it shares with the code have claims of their own.
pub spec fn is_leap(fixes: [Fix], at: Int, distance: F64, pace: F64) -> Bool {
  0 <= at < fixes.size - 1
    and is_time(fixes[at].time)
    and is_time(fixes[at + 1].time)
    and is_further(fixes[at + 1], (fixes[at].x, fixes[at].y), distance)
    and is_faster(fixes[at], fixes[at + 1], pace)
}

// Sets each step's mark to 1 if it's a leap and to 0 if it isn't, and returns how many are leaps.
pub fn mark(fixes: [Fix], distance: F64, pace: F64, edit marks: [u8]) -> Int {
  proved require track.is_valid(fixes), marks.size == steps.count(fixes)
  claim every at, mark in marks {
    mark == if is_leap(fixes, at, distance, pace) { 1 } else { 0 }
  }

  claim result == marks.count(mark => mark == 1)

  var count = 0
  for at in 0..marks.size {
    (from, to) = (fixes[at], fixes[at + 1])
    if is_further(to, (from.x, from.y), distance) and is_faster(from, to, pace) {
      marks[at] = 1
      count += 1
    } else {
      marks[at] = 0
    }
  }

  count
}

// A run of failed fixes can't hide, however long it is. At the mapping job's limits, a step that
// goes 1,300 km north or south within a day is a leap, as one to or from (0, 0) does.
pub proof fn a_step_to_a_failed_fix_is_a_leap(fixes: [Fix], at: Int) {
  require track.is_valid(fixes), 0 <= at < fixes.size - 1
  require (fixes[at + 1].y - fixes[at].y).abs() >= 1_300_000.0
  require fixes[at + 1].time - fixes[at].time <= 86_400
  claim is_leap(fixes, at, 3000.0, 50_000.0)

  (from, to) = (fixes[at], fixes[at + 1])
  at_least_as_far_as_one_axis(to.x - from.x, to.y - from.y)
  prove 1.0 <= F64(to.time - from.time) <= 86_400.0
}

proof fn at_least_as_far_as_one_axis(east: F64, north: F64) {
  require east.abs() <= 3e9, 1_300_000.0 <= north.abs() <= 3e9
  claim (east * east + north * north).sqrt() >= 1_290_000.0
}
