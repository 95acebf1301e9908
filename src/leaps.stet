// Screens a record for leaps, which are steps that no animal could have made. They give away a run
// of bad fixes that's too long for any of them to be wild.

import ./lines { is_faster, is_longer }
import ./steps
import ./track { Fix }
import ./units { is_time }

// The rule, for step `at`. The functions that it shares with the code have claims of their own.
pub spec fn is_leap(fixes: [Fix], at: Int, distance: F64, pace: F64) -> Bool {
  0 <= at < fixes.size - 1
    and is_time(fixes[at].time)
    and is_time(fixes[at + 1].time)
    and is_longer(fixes[at].place(), fixes[at + 1].place(), distance)
    and is_faster(fixes[at], fixes[at + 1], pace)
}

// Sets each step's mark to 1 if it's a leap and to 0 if it isn't, and returns how many are leaps.
pub fn mark(fixes: [Fix], distance: F64, pace: F64, edit marks: [u8]) -> Int {
  proved require track.is_valid(fixes), marks.size == steps.count(fixes)
  claim every at, mark in marks {
    mark == if is_leap(fixes, at, distance, pace) { 1 } else { 0 }
  }

  claim result == marks.count(mark => mark == 1)

  var count = 0
  for at in 0..marks.size {
    (from, to) = (fixes[at], fixes[at + 1])
    if is_longer(from.place(), to.place(), distance) and is_faster(from, to, pace) {
      marks[at] = 1
      count += 1
    } else {
      marks[at] = 0
    }
  }

  count
}

// A run of failed fixes can't hide, however long it is. At the mapping job's limits, a step that
// goes 1,300 km north or south within a day is a leap, as one to or from (0, 0) does.
pub proof fn a_step_to_a_failed_fix_is_a_leap(fixes: [Fix], at: Int) {
  require track.is_valid(fixes), 0 <= at < fixes.size - 1
  require (fixes[at + 1].y - fixes[at].y).abs() >= 1_300_000.0
  require fixes[at + 1].time - fixes[at].time <= 86_400
  claim is_leap(fixes, at, 3000.0, 50_000.0)

  (from, to) = (fixes[at], fixes[at + 1])
  lines.at_least_as_long_as_one_axis(from.place(), to.place(), 1_300_000.0)
  prove 1.0 <= F64(to.time - from.time) <= 86_400.0
}
