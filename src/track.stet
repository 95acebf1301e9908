// One animal's record: its fixes, in order of time.

import ./problem { Problem }
import ./units { is_coordinate, is_length, is_time }

// A position that a collar reported.
pub data Fix {
  // Seconds since any fixed moment, such as Unix time.
  time: Int,
  // Metres east, in a map projection such as UTM.
  x: F64,
  // Metres north.
  y: F64,
  // The standard deviation of the position's error along each axis, in metres.
  accuracy: F64,
}

pub spec fn Fix.is_valid(self) -> Bool {
  is_time(@time) and is_coordinate(@x) and is_coordinate(@y) and is_length(@accuracy)
}

// Metres east and north, as in a Fix.
pub data Place { x: F64, y: F64 }

pub spec fn Place.is_valid(self) -> Bool { is_coordinate(@x) and is_coordinate(@y) }

pub fn Fix.place(self) -> Place {
  // The rules for wild fixes, leaps and steps share this with their code.
  claim identical(result.x, @x) and identical(result.y, @y)

  Place { x: @x, y: @y }
}

pub spec fn is_valid(fixes: [Fix]) -> Bool {
  every at in 0..fixes.size {
    fixes[at].is_valid() and (at == 0 or fixes[at - 1].time < fixes[at].time)
  }
}

// The problem names the first fix that can't be used, and something that really is wrong with it.
pub spec fn is_first_fault(fixes: [Fix], problem: Problem) -> Bool {
  match problem {
    :bad_time(at) => is_valid_before(fixes, at) and not is_time(fixes[at].time)
    :bad_position(at) =>
      is_valid_before(fixes, at) and not (is_coordinate(fixes[at].x) and is_coordinate(fixes[at].y))
    :bad_accuracy(at) => is_valid_before(fixes, at) and not is_length(fixes[at].accuracy)
    :out_of_order(at) =>
      is_valid_before(fixes, at) and at > 0 and fixes[at].time <= fixes[at - 1].time
    else => false
  }
}

spec fn is_valid_before(fixes: [Fix], at: Int) -> Bool {
  0 <= at < fixes.size and is_valid(fixes[..at])
}

// Fails at the first fix that can't be used. Fixes aren't sorted or dropped here, since only the
// job can tell which of two that disagree is right.
pub fn check(fixes: [Fix]) fails Problem {
  claim succeeds == is_valid(fixes)
  claim if fails problem { is_first_fault(fixes, problem) }

  for at, fix in fixes {
    if not is_time(fix.time) { fail :bad_time(at) }
    if not (is_coordinate(fix.x) and is_coordinate(fix.y)) { fail :bad_position(at) }
    if not is_length(fix.accuracy) { fail :bad_accuracy(at) }
    if at > 0 and fix.time <= fixes[at - 1].time { fail :out_of_order(at) }
  }
}

pub spec fn length(fixes: [Fix]) -> Int {
  if fixes.size == 0 { 0 } else { fixes[fixes.size - 1].time - fixes[0].time }
}

// The total of the intervals that are longer than `max_gap`.
pub spec fn time_in_gaps(fixes: [Fix], max_gap: Int) -> Int {
  if fixes.size < 2 { return 0 }
  interval = fixes[fixes.size - 1].time - fixes[fixes.size - 2].time
  time_in_gaps(fixes[..fixes.size - 1], max_gap) + if interval > max_gap { interval } else { 0 }
}

// How many of the intervals are at most `max_gap`.
pub spec fn bridge_count(fixes: [Fix], max_gap: Int) -> Int {
  if fixes.size < 2 { return 0 }
  interval = fixes[fixes.size - 1].time - fixes[fixes.size - 2].time
  bridge_count(fixes[..fixes.size - 1], max_gap) + if interval <= max_gap { 1 } else { 0 }
}

// Whether two fixes in a row are close enough in time to say anything about the path between them.
pub fn may_bridge(from: Fix, to: Fix, max_gap: Int) -> Bool {
  require is_time(from.time), is_time(to.time)

  to.time - from.time <= max_gap
}
