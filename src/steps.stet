// Sorts a record's steps into staying, travelling and gaps. Step `at` is from fix `at` to the next.

import ./problem { Problem }
import ./speed { is_faster }
import ./track { Fix, may_bridge }
import ./units { is_pace }

// A step's mark. The first two are the kinds of step that can be mapped.
export const staying = 0
export const travelling = 1
export const gap = 2

// What a record's steps come to. The seconds add up to its length.
pub data Tally {
  staying_seconds: Int,
  travelling_seconds: Int,
  gap_seconds: Int,
  // How many whole unbroken runs of travelling steps there are.
  journeys: Int,
}

pub fn count(fixes: [Fix]) -> Int { max(fixes.size - 1, 0) }

// Each step has a mark, which is 0, 1 or 2.
pub spec fn are_marks(fixes: [Fix], marks: [u8]) -> Bool {
  marks.size == max(fixes.size - 1, 0) and every mark in marks { mark <= 2 }
}

// The total time of the steps that have the mark.
pub spec fn time_marked(fixes: [Fix], marks: [u8], mark: Int) -> Int {
  last = marks.size - 1
  if not 0 <= last < fixes.size - 1 { return 0 }
  seconds = if marks[last] == mark { fixes[last + 1].time - fixes[last].time } else { 0 }
  time_marked(fixes, marks[..last], mark) + seconds
}

pub fn mark(fixes: [Fix], max_gap: Int, pace: F64, margin: Int, edit marks: [u8]) -> Tally {
  proved require track.is_valid(fixes), is_pace(pace), margin >= 0, marks.size == count(fixes)

  // The ends of the widened step only move forward, so a wide margin takes no longer.
  var first = 0, last = 0
  for at in 0..marks.size {
    if is_gap(fixes, at, max_gap) {
      marks[at] = gap
      first = at + 1
      continue
    }

    while fixes[at].time - fixes[first].time > margin { first += 1 }
    last = max(last, at + 1)
    while last < marks.size
        and not is_gap(fixes, last, max_gap)
        and fixes[last + 1].time - fixes[at + 1].time <= margin {
      last += 1
    }

    marks[at] = if is_faster(fixes[first], fixes[last], pace) { travelling } else { staying }
  }

  tally(fixes, marks)
}

// The marks that take a record as a whole, in which every step but a gap is staying.
pub fn all_staying(fixes: [Fix], max_gap: Int) -> List<u8> {
  proved require track.is_valid(fixes)

  List.filled_by(count(fixes), at => u8(if is_gap(fixes, at, max_gap) { gap } else { staying }))
}

pub fn is_kind(kind: Int) -> Bool { kind == staying or kind == travelling }

// Fails at the first mark that can't be used. A biologist may change a step's kind, but not which
// steps are gaps.
pub fn check(fixes: [Fix], max_gap: Int, marks: [u8]) fails Problem {
  proved require track.is_valid(fixes)

  if marks.size != count(fixes) { fail :wrong_step_count }
  for at, mark in marks {
    if not is_kind(mark) and mark != gap { fail :bad_mark(at) }
    if (mark == gap) != is_gap(fixes, at, max_gap) { fail :wrong_gap_mark(at) }
  }
}

fn is_gap(fixes: [Fix], at: Int, max_gap: Int) -> Bool {
  not may_bridge(fixes[at], fixes[at + 1], max_gap)
}

pub fn tally(fixes: [Fix], marks: [u8]) -> Tally {
  proved require track.is_valid(fixes), are_marks(fixes, marks)

  var seconds = [0; 3], journeys = 0
  for at, mark in marks {
    seconds[mark] += fixes[at + 1].time - fixes[at].time
    if mark == travelling and (at == 0 or marks[at - 1] != travelling) { journeys += 1 }
  }

  Tally {
    staying_seconds: seconds[staying],
    travelling_seconds: seconds[travelling],
    gap_seconds: seconds[gap],
    journeys,
  }
}
