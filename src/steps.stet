// Sorts a record's steps into staying, travelling and gaps. Step `at` is from fix `at` to the next.

import ./lines { is_faster }
import ./problem { Problem }
import ./track { Fix, may_bridge }
import ./units { is_pace, is_time }

// A step's mark. The first two are the kinds of step that can be mapped.
export const staying = 0
export const travelling = 1
export const gap = 2

// C callers rely on README.md's numbers. The other claims use the names, so only this one would
// notice if a number moved.
claim staying == 0 and travelling == 1 and gap == 2

// What a record's steps come to. The seconds add up to its length.
pub data Tally {
  staying_seconds: Int,
  travelling_seconds: Int,
  gap_seconds: Int,
  // How many whole unbroken runs of travelling steps there are.
  journeys: Int,
}

pub fn count(fixes: [Fix]) -> Int { max(fixes.size - 1, 0) }

spec fn is_mark(mark: Int) -> Bool { mark == staying or mark == travelling or mark == gap }

pub spec fn other_kind(kind: Int) -> Int {
  if kind == staying { travelling } else { staying }
}

// Each step has a mark.
pub spec fn are_marks(fixes: [Fix], marks: [u8]) -> Bool {
  marks.size == max(fixes.size - 1, 0) and every mark in marks { is_mark(mark) }
}

// The total time of the steps that have the mark.
pub spec fn time_marked(fixes: [Fix], marks: [u8], mark: Int) -> Int {
  last = marks.size - 1
  if not 0 <= last < fixes.size - 1 { return 0 }
  seconds = if marks[last] == mark { fixes[last + 1].time - fixes[last].time } else { 0 }
  time_marked(fixes, marks[..last], mark) + seconds
}

pub spec fn is_long(fixes: [Fix], max_gap: Int, at: Int) -> Bool {
  0 <= at < fixes.size - 1 and fixes[at + 1].time - fixes[at].time > max_gap
}

// Just the steps that are longer than `max_gap` are marked as gaps.
pub spec fn are_valid(fixes: [Fix], max_gap: Int, marks: [u8]) -> Bool {
  are_marks(fixes, marks) and agree_before(fixes, max_gap, marks, marks.size)
}

spec fn agree_before(fixes: [Fix], max_gap: Int, marks: [u8], end: Int) -> Bool {
  0 <= end <= marks.size and every at in 0..end {
    is_mark(marks[at]) and (marks[at] == gap) == is_long(fixes, max_gap, at)
  }
}

// The problem names the first mark that can't be used, and what really is wrong with it.
pub spec fn is_first_fault(fixes: [Fix], max_gap: Int, marks: [u8], problem: Problem) -> Bool {
  match problem {
    :wrong_step_count => marks.size != max(fixes.size - 1, 0)
    :bad_mark(at) =>
      at < marks.size and agree_before(fixes, max_gap, marks, at) and not is_mark(marks[at])
    :wrong_gap_mark(at) => at < marks.size
      and agree_before(fixes, max_gap, marks, at)
      and (marks[at] == gap) != is_long(fixes, max_gap, at)
    else => false
  }
}

// The fixes `early` and `late` are at most the margin apart, with no gap between them.
spec fn are_near(fixes: [Fix], max_gap: Int, margin: Int, early: Int, late: Int) -> Bool {
  0 <= early <= late < fixes.size
    and fixes[late].time - fixes[early].time <= margin
    and every at in early..late { not is_long(fixes, max_gap, at) }
}

// The rule, for one step. `is_faster` has a claim of its own.
pub spec fn is_right(
  fixes: [Fix],
  max_gap: Int,
  pace: F64,
  margin: Int,
  at: Int,
  mark: Int,
) -> Bool {
  if is_long(fixes, max_gap, at) { return mark == gap }
  any first in 0..fixes.size {
    any last in 0..fixes.size {
      is_widened(fixes, max_gap, margin, at, first, last)
        and is_time(fixes[first].time)
        and is_time(fixes[last].time)
        and mark == if is_faster(fixes[first], fixes[last], pace) { travelling } else { staying }
    }
  }
}

// `first` is the earliest fix that's near the step's start, and `last` the latest that's near its
// end.
spec fn is_widened(
  fixes: [Fix],
  max_gap: Int,
  margin: Int,
  at: Int,
  first: Int,
  last: Int,
) -> Bool {
  are_near(fixes, max_gap, margin, first, at)
    and are_near(fixes, max_gap, margin, at + 1, last)
    and every earlier in 0..first { not are_near(fixes, max_gap, margin, earlier, at) }
    and every later in last + 1..fixes.size { not are_near(fixes, max_gap, margin, at + 1, later) }
}

// How many travelling steps don't follow another.
spec fn journey_count(marks: [u8], end: Int) -> Int {
  range_list(0, end).count(at => marks.get(at) == travelling and marks.get(at - 1) != travelling)
}

pub spec fn Tally.measures(self, fixes: [Fix], marks: [u8]) -> Bool {
  @staying_seconds == time_marked(fixes, marks, staying)
    and @travelling_seconds == time_marked(fixes, marks, travelling)
    and @gap_seconds == time_marked(fixes, marks, gap)
    and @staying_seconds >= 0
    and @travelling_seconds >= 0
    and @gap_seconds >= 0
    and @staying_seconds + @travelling_seconds + @gap_seconds == track.length(fixes)
    and @journeys == journey_count(marks, marks.size)
}

pub fn mark(fixes: [Fix], max_gap: Int, pace: F64, margin: Int, edit marks: [u8]) -> Tally {
  proved require track.is_valid(fixes), is_pace(pace), margin >= 0, marks.size == count(fixes)
  claim every at in 0..marks.size { is_right(fixes, max_gap, pace, margin, at, marks[at]) }
  claim are_valid(fixes, max_gap, marks)
  claim result.measures(fixes, marks)

  // The ends of the widened step only move forward, so a wide margin takes no longer.
  var first = 0, last = 0
  for at in 0..marks.size {
    invariant 0 <= first <= at and 0 <= last <= marks.size
    invariant every step in first..max(at, last) { not is_long(fixes, max_gap, step) }
    invariant last <= at or fixes[last].time - fixes[at].time <= margin

    if is_gap(fixes, at, max_gap) {
      marks[at] = gap
      first = at + 1
      continue
    }

    while fixes[at].time - fixes[first].time > margin {
      decreases at - first
      invariant 0 <= first <= at
      invariant every step in first..at { not is_long(fixes, max_gap, step) }
      invariant first == 0
        or is_long(fixes, max_gap, first - 1)
        or fixes[at].time - fixes[first - 1].time > margin

      first += 1
    }

    last = max(last, at + 1)
    while last < marks.size
        and not is_gap(fixes, last, max_gap)
        and fixes[last + 1].time - fixes[at + 1].time <= margin {
      decreases marks.size - last
      invariant are_near(fixes, max_gap, margin, at + 1, last)

      last += 1
    }

    prove is_widened(fixes, max_gap, margin, at, first, last)
    marks[at] = if is_faster(fixes[first], fixes[last], pace) { travelling } else { staying }
  }

  tally(fixes, marks)
}

// The marks that take a record as a whole, in which every step but a gap is staying.
pub fn all_staying(fixes: [Fix], max_gap: Int) -> List<u8> {
  proved require track.is_valid(fixes)
  claim are_valid(fixes, max_gap, result) and not result.has(travelling)

  List.filled_by(count(fixes), at => u8(if is_gap(fixes, at, max_gap) { gap } else { staying }))
}

pub fn is_kind(kind: Int) -> Bool { kind == staying or kind == travelling }

// Fails at the first mark that can't be used. A biologist may change a step's kind, but not which
// steps are gaps.
pub fn check(fixes: [Fix], max_gap: Int, marks: [u8]) fails Problem {
  proved require track.is_valid(fixes)
  claim succeeds == are_valid(fixes, max_gap, marks)
  claim if fails problem { is_first_fault(fixes, max_gap, marks, problem) }

  if marks.size != count(fixes) { fail :wrong_step_count }
  for at, mark in marks {
    if not is_kind(mark) and mark != gap { fail :bad_mark(at) }
    if (mark == gap) != is_gap(fixes, at, max_gap) { fail :wrong_gap_mark(at) }
  }
}

fn is_gap(fixes: [Fix], at: Int, max_gap: Int) -> Bool {
  proved require track.is_valid(fixes), 0 <= at < fixes.size - 1

  not may_bridge(fixes[at], fixes[at + 1], max_gap)
}

pub fn tally(fixes: [Fix], marks: [u8]) -> Tally {
  proved require track.is_valid(fixes), are_marks(fixes, marks)
  claim result.measures(fixes, marks)

  var seconds = [0; 3], journeys = 0
  for at, mark in marks {
    invariant every kind in 0..3 {
      seconds[kind] >= 0 and seconds[kind] == time_marked(fixes, marks[..at], kind)
    }

    invariant seconds[staying] + seconds[travelling] + seconds[gap]
      == if at == 0 { 0 } else { fixes[at].time - fixes[0].time }

    seconds[mark] += fixes[at + 1].time - fixes[at].time
    if mark == travelling and (at == 0 or marks[at - 1] != travelling) { journeys += 1 }
  }

  Tally {
    staying_seconds: seconds[staying],
    travelling_seconds: seconds[travelling],
    gap_seconds: seconds[gap],
    journeys,
  }
}
