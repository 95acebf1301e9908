// Home ranges from collar fixes, for a mapping job in C. These functions are the whole interface.
//
// Each one checks all of its input before it writes anything, and reports bad input as a Problem.
// The types have no `where`, because breaking one would stop the job's process.
// The claims are copied into the C header, so they spell out the numbers that a caller passes and
// gets back, such as a kind's.

// A panic would stop the job too, so every index and sum has to be proved.
must only panic explicitly

// So would a loop that never ends.
must terminate

import ./src/canvas { Canvas }
import ./src/grid { Grid }
import ./src/leaps
import ./src/motion { Motion }
import ./src/problem { Problem }
import ./src/ranges { Coverage }
import ./src/steps { Tally }
import ./src/sweep
import ./src/time_spent { Ledger }
import ./src/track { Fix }
import ./src/units { is_distance, is_motion_variance, is_pace }
import ./src/wild

// Checks a record as the other functions do, so that the job can reject a download early.
export fn check_fixes(fixes: [Fix]) fails Problem {
  claim succeeds == track.is_valid(fixes)
  claim if fails problem { track.is_first_fault(fixes, problem) }

  track.check(fixes)
}

// Overwrites `marks` with 1 for each wild fix and 0 for the others, and returns how many are wild.
// A fix is wild if it's further than `distance` metres from the median x and median y of five in a
// row: itself and two on each side, or else the record's first or last five. A record of fewer than
// five has no wild fix. The other functions believe every fix, so call this first.
export fn mark_wild_fixes(fixes: [Fix], distance: F64, edit marks: [u8]) -> Int fails Problem {
  claim succeeds == (track.is_valid(fixes) and is_distance(distance) and marks.size == fixes.size)
  claim if fails { marks == old marks }
  claim if fails problem {
    match problem {
      :bad_distance => not is_distance(distance)
      :wrong_mark_count => marks.size != fixes.size
      else => track.is_first_fault(fixes, problem)
    }
  }

  claim if succeeds { wild.are_marked(fixes, distance, marks) }
  claim if succeeds { result == marks.count(mark => mark == 1) }

  track.check(fixes)
  if not is_distance(distance) { fail :bad_distance }
  if marks.size != fixes.size { fail :wrong_mark_count }
  wild.mark(fixes, distance, edit marks)
}

// Overwrites `marks` with 1 for each leap and 0 for each other step, and returns how many are
// leaps. A step is two fixes in a row, and it's a leap if its straight line is both longer than
// `distance` metres and faster than `pace` metres an hour. Call this once a record has no wild fix.
export fn mark_leaps(fixes: [Fix], distance: F64, pace: F64, edit marks: [u8]) -> Int
    fails Problem {
  claim succeeds
    == (track.is_valid(fixes)
      and is_distance(distance)
      and is_pace(pace)
      and marks.size == max(fixes.size - 1, 0))
  claim if fails { marks == old marks }
  claim if fails problem {
    match problem {
      :bad_distance => not is_distance(distance)
      :bad_pace => not is_pace(pace)
      :wrong_step_count => marks.size != max(fixes.size - 1, 0)
      else => track.is_first_fault(fixes, problem)
    }
  }

  claim if succeeds {
    every at, mark in marks {
      mark == if leaps.is_leap(fixes, at, distance, pace) { 1 } else { 0 }
    }
  }

  claim if succeeds { result == marks.count(mark => mark == 1) }

  track.check(fixes)
  if not is_distance(distance) { fail :bad_distance }
  if not is_pace(pace) { fail :bad_pace }
  if marks.size != steps.count(fixes) { fail :wrong_step_count }
  leaps.mark(fixes, distance, pace, edit marks)
}

// Overwrites `marks` with a mark for each step, which is two fixes in a row. A step that's longer
// than `max_gap` seconds is a gap (2). Any other is widened to the furthest fixes that are within
// `margin` seconds of its ends, but never across a gap. It's travelling (1) if the straight line
// between those two is faster than `pace` metres an hour, and otherwise it's staying (0).
export fn mark_steps(fixes: [Fix], max_gap: Int, pace: F64, margin: Int, edit marks: [u8]) -> Tally
    fails Problem {
  claim succeeds
    == (track.is_valid(fixes)
      and max_gap >= 0
      and is_pace(pace)
      and margin >= 0
      and marks.size == max(fixes.size - 1, 0))
  claim if fails { marks == old marks }
  claim if fails problem {
    match problem {
      :negative_gap => max_gap < 0
      :bad_pace => not is_pace(pace)
      :negative_margin => margin < 0
      :wrong_step_count => marks.size != max(fixes.size - 1, 0)
      else => track.is_first_fault(fixes, problem)
    }
  }

  claim if succeeds {
    every at, mark in marks { steps.is_right(fixes, max_gap, pace, margin, at, mark) }
  }

  claim if succeeds { result.measures(fixes, marks) }

  // The calls that take marks never refuse these.
  claim if succeeds { steps.are_valid(fixes, max_gap, marks) }

  track.check(fixes)
  if max_gap < 0 { fail :negative_gap }
  if not is_pace(pace) { fail :bad_pace }
  if margin < 0 { fail :negative_margin }
  if marks.size != steps.count(fixes) { fail :wrong_step_count }
  steps.mark(fixes, max_gap, pace, margin, edit marks)
}

// Estimates how erratically the animal moves, by withholding each fix that's within `max_gap`
// seconds of both its neighbours, and predicting it from them.
export fn estimate_motion(fixes: [Fix], max_gap: Int) -> Motion fails Problem {
  claim succeeds
    == (track.is_valid(fixes) and max_gap >= 0 and motion.withheld_count(fixes, max_gap) > 0)
  claim if fails problem {
    match problem {
      :negative_gap => max_gap < 0
      :too_few_fixes => motion.withheld_count(fixes, max_gap) == 0
      else => track.is_first_fault(fixes, problem)
    }
  }

  // Each fix is predicted once, in order, from its own two neighbours, and never across a long gap.
  claim before motion.predict(bridge, withheld) {
    any at in 1..fixes.size - 1 {
      motion.may_withhold(fixes, at, max_gap)
        and motion.predict.calls.size == motion.withheld_before(fixes, at, max_gap)
        and identical((bridge.from, withheld, bridge.to), (fixes[at - 1], fixes[at], fixes[at + 1]))
    }
  }

  claim if succeeds { motion.predict.calls.size == result.withheld_fixes }
  claim if succeeds {
    result.withheld_fixes == motion.withheld_count(fixes, max_gap)
  }

  // The estimate is what the search returned, given one prediction for each withheld fix.
  claim if succeeds {
    last motion.likeliest_variance(predictions) returned variance
      and predictions.size == result.withheld_fixes
      and identical(variance, result.variance)
  }

  // fill_time_grid never refuses the estimate, so it's never negative, infinite or NaN.
  claim if succeeds { is_motion_variance(result.variance) }

  track.check(fixes)
  if max_gap < 0 { fail :negative_gap }
  motion.estimate(fixes, steps.all_staying(fixes, max_gap), steps.staying) else fail :too_few_fixes
}

// Estimates the motion of one kind of step, staying (0) or travelling (1), by withholding just the
// fixes whose two steps are both of that kind. `marks` comes from mark_steps, with the same
// `max_gap`, and any of them may have been changed from one kind to the other.
export fn estimate_motion_of_kind(fixes: [Fix], max_gap: Int, marks: [u8], kind: Int) -> Motion
    fails Problem {
  claim succeeds
    == (track.is_valid(fixes)
      and max_gap >= 0
      and steps.are_valid(fixes, max_gap, marks)
      and 0 <= kind <= 1
      and motion.inside_count(marks, kind) > 0)
  claim if fails problem {
    match problem {
      :negative_gap => max_gap < 0
      :bad_kind => kind != 0 and kind != 1
      :too_few_of_kind => motion.inside_count(marks, kind) == 0
      else =>
        track.is_first_fault(fixes, problem) or steps.is_first_fault(fixes, max_gap, marks, problem)
    }
  }

  // Each fix between two steps of the kind is predicted once, in order, from its own two
  // neighbours, and never across a long gap.
  claim before motion.predict(bridge, withheld) {
    any at in 1..fixes.size - 1 {
      motion.is_inside(marks, kind, at)
        and motion.may_withhold(fixes, at, max_gap)
        and motion.predict.calls.size == motion.inside_before(marks, kind, at)
        and identical((bridge.from, withheld, bridge.to), (fixes[at - 1], fixes[at], fixes[at + 1]))
    }
  }

  claim if succeeds {
    motion.predict.calls.size == result.withheld_fixes == motion.inside_count(marks, kind)
  }

  claim if succeeds {
    last motion.likeliest_variance(predictions) returned variance
      and predictions.size == result.withheld_fixes
      and identical(variance, result.variance)
  }

  claim if succeeds { is_motion_variance(result.variance) }

  track.check(fixes)
  if max_gap < 0 { fail :negative_gap }
  steps.check(fixes, max_gap, marks)
  if not steps.is_kind(kind) { fail :bad_kind }
  motion.estimate(fixes, marks, kind) else fail :too_few_of_kind
}

// Bridges each two fixes in a row that are at most `max_gap` seconds apart, and overwrites
// `microseconds` with the time spent in each cell. `motion_variance` usually comes from
// estimate_motion.
export fn fill_time_grid(
  fixes: [Fix],
  max_gap: Int,
  motion_variance: F64,
  grid: Grid,
  edit microseconds: [Int],
) -> Ledger fails Problem {
  // Only bad input is refused. Then nothing is written, and the reason that's given is true.
  claim succeeds
    == (track.is_valid(fixes)
      and max_gap >= 0
      and is_motion_variance(motion_variance)
      and grid.is_valid()
      and microseconds.size == grid.impassable.size)
  claim if fails { microseconds == old microseconds }
  claim if fails problem {
    match problem {
      :negative_gap => max_gap < 0
      :bad_variance => not is_motion_variance(motion_variance)
      :bad_grid => not grid.has_valid_shape()
      :wrong_size => not microseconds.size == grid.impassable.size == grid.columns * grid.rows
      else => track.is_first_fault(fixes, problem)
    }
  }

  // Each two fixes in a row are bridged once, in order, and never across a long gap. They, the
  // variance and the grid reach the painting just as they were given.
  claim before sweep.paint_bridge(target, bridge, variance) {
    identical(variance, motion_variance)
      and identical(target.grid, grid)
      and bridge.to.time - bridge.from.time <= max_gap
      and any at in 1..fixes.size {
        identical((bridge.from, bridge.to), (fixes[at - 1], fixes[at]))
          and sweep.paint_bridge.calls.size == track.bridge_count(fixes[..at], max_gap)
      }
  }

  claim if succeeds {
    sweep.paint_bridge.calls.size == track.bridge_count(fixes, max_gap)
  }

  claim never uses Canvas.paint except [sweep.paint_bridge]

  // Used and omitted seconds add up to the record's length, and every long gap is omitted in full.
  claim if succeeds { result.accounts_for(fixes, max_gap) }

  // The grid holds exactly the used time, and an impassable cell has none of it.
  claim if succeeds {
    time_spent.holds_exactly(microseconds, result.used_seconds, grid.impassable)
  }

  track.check(fixes)
  if max_gap < 0 { fail :negative_gap }
  if not is_motion_variance(motion_variance) { fail :bad_variance }
  grid.check()
  if microseconds.size != grid.impassable.size { fail :wrong_size }
  marks = steps.all_staying(fixes, max_gap)
  time_spent.fill(fixes, marks, steps.staying, motion_variance, grid, edit microseconds)
}

// Fills `microseconds` as fill_time_grid does, but from just the steps of one kind, staying (0) or
// travelling (1). The other kind's time is omitted. `marks` is as for estimate_motion_of_kind,
// which is where `motion_variance` usually comes from.
export fn fill_time_grid_of_kind(
  fixes: [Fix],
  max_gap: Int,
  marks: [u8],
  kind: Int,
  motion_variance: F64,
  grid: Grid,
  edit microseconds: [Int],
) -> Ledger fails Problem {
  claim succeeds
    == (track.is_valid(fixes)
      and max_gap >= 0
      and steps.are_valid(fixes, max_gap, marks)
      and 0 <= kind <= 1
      and is_motion_variance(motion_variance)
      and grid.is_valid()
      and microseconds.size == grid.impassable.size)
  claim if fails { microseconds == old microseconds }
  claim if fails problem {
    match problem {
      :negative_gap => max_gap < 0
      :bad_kind => kind != 0 and kind != 1
      :bad_variance => not is_motion_variance(motion_variance)
      :bad_grid => not grid.has_valid_shape()
      :wrong_size => not microseconds.size == grid.impassable.size == grid.columns * grid.rows
      else =>
        track.is_first_fault(fixes, problem) or steps.is_first_fault(fixes, max_gap, marks, problem)
    }
  }

  // Each step of the kind is bridged once, in order, and no other step is, nor any long gap.
  claim before sweep.paint_bridge(target, bridge, variance) {
    identical(variance, motion_variance)
      and identical(target.grid, grid)
      and bridge.to.time - bridge.from.time <= max_gap
      and any at in 0..marks.size {
        marks[at] == kind
          and at < fixes.size - 1
          and identical((bridge.from, bridge.to), (fixes[at], fixes[at + 1]))
          and sweep.paint_bridge.calls.size == marks[..at].count(mark => mark == kind)
      }
  }

  claim if succeeds {
    sweep.paint_bridge.calls.size == marks.count(mark => mark == kind)
  }

  claim never uses Canvas.paint except [sweep.paint_bridge]

  claim if succeeds { result.adds_up(fixes) and result.follows(fixes, marks, kind) }
  claim if succeeds { result.gap_seconds == track.time_in_gaps(fixes, max_gap) }
  claim if succeeds {
    time_spent.holds_exactly(microseconds, result.used_seconds, grid.impassable)
  }

  track.check(fixes)
  if max_gap < 0 { fail :negative_gap }
  steps.check(fixes, max_gap, marks)
  if not steps.is_kind(kind) { fail :bad_kind }
  if not is_motion_variance(motion_variance) { fail :bad_variance }
  grid.check()
  if microseconds.size != grid.impassable.size { fail :wrong_size }
  time_spent.fill(fixes, marks, kind, motion_variance, grid, edit microseconds)
}

// Overwrites `mask` with 1 for each cell in the range that holds `percent` of a grid's time, and 0
// for the others. A core range is usually 50 percent, and a home range 95.
export fn fill_range_mask(microseconds: [Int], percent: Int, edit mask: [u8]) -> Coverage
    fails Problem {
  claim succeeds
    == (1 <= percent <= 100
      and mask.size == microseconds.size
      and ranges.is_time_grid(microseconds))
  claim if fails { mask == old mask }
  claim if fails problem {
    match problem {
      :bad_percent => not 1 <= percent <= 100
      :wrong_size => mask.size != microseconds.size
      :bad_time_grid => not ranges.is_time_grid(microseconds)
      else => false
    }
  }

  claim if succeeds {
    every at, time in microseconds {
      mask[at] == if ranges.is_in_range(microseconds, percent, time) { 1 } else { 0 }
    }
  }

  claim if succeeds { result.measures(mask, microseconds) }

  // The range holds its percentage, and has no cell where no time was spent.
  claim if succeeds { 100 * result.microseconds >= percent * microseconds.sum() }
  claim if succeeds {
    every at, time in microseconds { time > 0 or mask[at] == 0 }
  }

  if not 1 <= percent <= 100 { fail :bad_percent }
  if mask.size != microseconds.size { fail :wrong_size }
  total = ranges.checked_total(microseconds)
  ranges.mark(microseconds, ranges.cutoff(microseconds, total, percent), Int.max_value(), edit mask)
}

// Overwrites `mask` with 1 for each cell that's in the outer range but not in the core, and 0 for
// the others. Speed plays no part. For where the animal travels, take a range of the travelling
// grid.
export fn fill_corridor_mask(
  microseconds: [Int],
  core_percent: Int,
  outer_percent: Int,
  edit mask: [u8],
) -> Coverage fails Problem {
  claim succeeds
    == (1 <= core_percent <= outer_percent <= 100
      and mask.size == microseconds.size
      and ranges.is_time_grid(microseconds))
  claim if fails { mask == old mask }
  claim if fails problem {
    match problem {
      :bad_percent => not (1 <= core_percent <= 100 and 1 <= outer_percent <= 100)
      :core_too_large => core_percent > outer_percent
      :wrong_size => mask.size != microseconds.size
      :bad_time_grid => not ranges.is_time_grid(microseconds)
      else => false
    }
  }

  claim if succeeds {
    every at, time in microseconds {
      is_corridor = ranges.is_in_range(microseconds, outer_percent, time)
        and not ranges.is_in_range(microseconds, core_percent, time)
      mask[at] == if is_corridor { 1 } else { 0 }
    }
  }

  claim if succeeds { result.measures(mask, microseconds) }
  claim if succeeds {
    every at, time in microseconds { time > 0 or mask[at] == 0 }
  }

  if not (1 <= core_percent <= 100 and 1 <= outer_percent <= 100) { fail :bad_percent }
  if core_percent > outer_percent { fail :core_too_large }
  if mask.size != microseconds.size { fail :wrong_size }
  total = ranges.checked_total(microseconds)
  core_cutoff = ranges.cutoff(microseconds, total, core_percent)
  outer_cutoff = ranges.cutoff(microseconds, total, outer_percent)
  ranges.mark(microseconds, outer_cutoff, core_cutoff - 1, edit mask)
}

// Says what went wrong in a sentence, for the job's log.
export fn describe(problem: Problem) -> Text { "{problem}" }
