import random
import ../homerange { mark_steps }
import ./fixtures { broken_journey, hourly, just_beyond, just_short_of, marked_steps, with_a_gap }
import ./plain

fn tally_of(
  staying_seconds: Int,
  travelling_seconds: Int,
  gap_seconds: Int,
  journeys: Int,
) -> Tally {
  Tally { staying_seconds, travelling_seconds, gap_seconds, journeys }
}

test "a step is widened to the fixes within the margin, and stays at exactly the pace" {
  fixes = hourly([0, 0, 0, 1000, 2000, 3000, 3000, 3000].map(x => (x, 0)))
  expect marked_steps(fixes, 300.0, each(0, 3599))
    == ([0, 0, 1, 1, 1, 0, 0], tally_of(14_400, 10_800, 0, 1))
  expect marked_steps(fixes, 300.0, 3600) == ([0, 1, 1, 1, 1, 1, 0], tally_of(7200, 18_000, 0, 1))
  expect marked_steps(fixes, 1000.0, 0) == ([0, 0, 0, 0, 0, 0, 0], tally_of(25_200, 0, 0, 0))
  expect marked_steps(fixes, 300.0, Int.max_value()).0 == [1; 7]
}

test "a step is never widened across a gap, and a gap ends a journey" {
  expect marked_steps(with_a_gap([0, 0, 0, 9000, 9000, 9000]), 500.0, 86_400)
    == ([0, 0, 2, 0, 0], tally_of(14_400, 0, 3601, 0))
  expect marked_steps(broken_journey(), 500.0, 86_400)
    == ([1, 1, 2, 1, 1], tally_of(0, 14_400, 3601, 2))
}

test "a record of fewer than two fixes has no steps" {
  fixes = broken_journey()[..each(0, 1)]
  expect marked_steps(fixes, 1.0, 0) == ([], tally_of(0, 0, 0, 0))
  var marks = [u8(9)]
  expect mark_steps(fixes, 3600, 1.0, 0, edit marks) fails :wrong_step_count
}

test "steps are marked at the ends of every range" {
  from = Fix { time: -1_000_000_000_000, x: -1e9, y: -1e9, accuracy: 10.0 }
  to = Fix { ..from, time: 1_000_000_000_000, x: 1e9, y: 1e9 }
  (most, whole) = (Int.max_value(), 2_000_000_000_000)
  expect marked_steps([from, to], each(1.0, 5.09), most, most).1 == tally_of(0, whole, 0, 1)
  expect marked_steps([from, to], each(5.1, 1e9), most, most).1 == tally_of(whole, 0, 0, 0)
  expect marked_steps([from, to], 1.0, most, 0).1 == tally_of(0, 0, whole, 0)
}

test "steps are marked as the plain version marks them" (seed: u32) {
  // A small lattice has many ties: at the gap, at the margin and at the pace.
  var rng = random.new(seed), fixes = List<Fix>(), time = -5000
  scale = [1, 100, 9_999_991][rng.below(3)]
  for _ in 0..rng.below(14) {
    time += [1200, 1200, 2400, 3600, 3601][rng.below(5)]
    (x, y) = (F64(scale * rng.between(-3, 3)), F64(scale * 4 * rng.below(2)))
    fixes.push(Fix { time, x, y, accuracy: 10.0 })
  }

  for margin in [0, 1199, 1200, 3600, 7200, Int.max_value()] {
    pace = scale * rng.between(1, 7)
    marks = plain.step_marks(fixes, 3600, pace, margin)
    var seconds = [0; 3]
    for at, mark in marks { seconds[mark] += fixes[at + 1].time - fixes[at].time }
    var runs = copy marks
    runs.dedup()
    expect marked_steps(fixes, F64(pace), margin)
      == (marks, tally_of(seconds[0], seconds[1], seconds[2], runs.count(mark => mark == 1)))
  }
}

test "a call that's refused leaves the steps' marks alone" {
  fixes = broken_journey()
  var marks = [u8(9); 6]
  for pace in [0.0, -1.0, F64.nan(), F64.infinity(), just_short_of(1.0), just_beyond(1e9)] {
    expect mark_steps(fixes, 3600, pace, 0, edit marks[..5]) fails :bad_pace
  }

  expect mark_steps(fixes, 3600, 500.0, -1, edit marks[..5]) fails :negative_margin
  expect mark_steps(fixes, -1, 500.0, 0, edit marks[..5]) fails :negative_gap
  expect mark_steps(fixes, 3600, 500.0, 0, edit marks[..each(0, 4, 6)]) fails :wrong_step_count
  expect mark_steps(fixes.reversed(), 3600, 500.0, 0, edit marks[..5]) fails :out_of_order(1)
  expect marks == [9; 6]
}
