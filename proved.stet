// Rules that span several calls of the library. Each function makes the real calls.
//
// A mask's cell is 1 inside its range and 0 outside. Those aren't marks of steps, and have no
// names.

import ./homerange
import ./src/grid { Grid }
import ./src/motion
import ./src/ranges
import ./src/steps { staying, travelling }
import ./src/time_spent { Ledger }
import ./src/track { Fix }

// Every cell in a smaller percentage range is in each larger one.
pub fn ranges_are_nested(microseconds: [Int], smaller: Int, larger: Int) -> Bool {
  require smaller <= larger
  claim if succeeds { result }
  claim succeeds == (1 <= smaller and larger <= 100 and ranges.is_time_grid(microseconds))

  var inner = List.filled(microseconds.size, u8(0)), outer = List.filled(microseconds.size, u8(0))
  _ = homerange.fill_range_mask(microseconds, smaller, edit inner)
  _ = homerange.fill_range_mask(microseconds, larger, edit outer)
  for at, mark in inner {
    if mark == 1 and outer[at] != 1 { return false }
  }

  true
}

// Any grid that fill_time_grid fills can be outlined, and then no impassable cell is in a range or
// a corridor.
pub fn outlines_avoid_impassable_cells(
  fixes: [Fix],
  max_gap: Int,
  motion_variance: F64,
  grid: Grid,
  core_percent: Int,
  outer_percent: Int,
) -> Bool {
  require 1 <= core_percent <= outer_percent <= 100
  claim if succeeds { result }

  size = grid.impassable.size
  var microseconds = List.filled(size, 0)
  _ = homerange.fill_time_grid(fixes, max_gap, motion_variance, grid, edit microseconds)

  var range = List.filled(size, u8(1)), corridor = List.filled(size, u8(1))
  _ = homerange.fill_range_mask(microseconds, outer_percent, edit range) catch _ { return false }
  _ = homerange.fill_corridor_mask(
    microseconds,
    core_percent,
    outer_percent,
    edit corridor,
  ) catch _ {
    return false
  }

  for at, mark in grid.impassable {
    if mark != 0 and (range[at] != 0 or corridor[at] != 0) { return false }
  }

  true
}

// The core and the corridors make up the outer range between them, with no cell in both.
pub fn corridors_complete_the_core(
  microseconds: [Int],
  core_percent: Int,
  outer_percent: Int,
) -> Bool {
  require 1 <= core_percent <= outer_percent <= 100
  claim if succeeds { result }
  claim succeeds == ranges.is_time_grid(microseconds)

  blank = List.filled(microseconds.size, u8(0))
  var core = copy blank, corridor = copy blank, outer = copy blank
  _ = homerange.fill_range_mask(microseconds, core_percent, edit core)
  _ = homerange.fill_range_mask(microseconds, outer_percent, edit outer)
  _ = homerange.fill_corridor_mask(microseconds, core_percent, outer_percent, edit corridor)
  for at, mark in outer {
    if Int(core[at]) + corridor[at] != mark { return false }
  }

  true
}

// Any grid of one kind can be outlined too, and then no impassable cell is in a range.
pub fn ranges_of_a_kind_avoid_impassable_cells(
  fixes: [Fix],
  max_gap: Int,
  marks: [u8],
  kind: Int,
  variance: F64,
  grid: Grid,
  percent: Int,
) -> Bool {
  require 1 <= percent <= 100
  claim if succeeds { result }

  var cells = List.filled(grid.impassable.size, 0), range = List.filled(grid.impassable.size, u8(1))
  _ = homerange.fill_time_grid_of_kind(fixes, max_gap, marks, kind, variance, grid, edit cells)
  _ = homerange.fill_range_mask(cells, percent, edit range) catch _ { return false }
  for at, mark in grid.impassable {
    if mark != 0 and range[at] != 0 { return false }
  }

  true
}

// Every second of a record counts exactly once in the two grids' ledgers, whichever kind each step
// is given.
pub fn each_second_counts_once(
  fixes: [Fix],
  max_gap: Int,
  marks: [u8],
  variances: [F64; 2],
  grid: Grid,
) -> Bool {
  claim if succeeds { result }

  var cells = List.filled(grid.impassable.size, 0)
  stays = homerange.fill_time_grid_of_kind(
    fixes,
    max_gap,
    marks,
    staying,
    variances[staying],
    grid,
    edit cells,
  )
  travels = homerange.fill_time_grid_of_kind(
    fixes,
    max_gap,
    marks,
    travelling,
    variances[travelling],
    grid,
    edit cells,
  )
  spread(stays) == travels.other_kind_seconds
    and spread(travels) == stays.other_kind_seconds
    and stays.gap_seconds == travels.gap_seconds
    and spread(stays) + spread(travels) + stays.gap_seconds == stays.record_seconds
}

fn spread(ledger: Ledger) -> i128 {
  i128(ledger.used_seconds) + ledger.off_grid_seconds + ledger.blocked_seconds
}

// When no step is travelling, the staying variance is exactly the whole record's.
pub fn without_travel_the_variance_is_the_same(
  fixes: [Fix],
  max_gap: Int,
  marks: [u8],
) -> ProofOnly<Bool> {
  require not marks.has(travelling)
  claim if succeeds { result }
  claim succeeds
    == (track.is_valid(fixes)
      and max_gap >= 0
      and steps.are_valid(fixes, max_gap, marks)
      and motion.withheld_count(fixes, max_gap) > 0)

  stays = homerange.estimate_motion_of_kind(fixes, max_gap, marks, staying)
  whole = homerange.estimate_motion(fixes, max_gap) catch _ { return proof_only(false) }
  proof_only(identical(stays, whole))
}

// So are the staying grid and its ledger.
pub fn without_travel_the_grid_is_the_same(
  fixes: [Fix],
  max_gap: Int,
  marks: [u8],
  variance: F64,
  grid: Grid,
) -> Bool {
  require not marks.has(travelling)
  claim if succeeds { result }

  var cells = List.filled(grid.impassable.size, 0)
  var whole_cells = List.filled(grid.impassable.size, 0)
  stays =
    homerange.fill_time_grid_of_kind(fixes, max_gap, marks, staying, variance, grid, edit cells)
  whole = homerange.fill_time_grid(fixes, max_gap, variance, grid, edit whole_cells) catch _ {
    return false
  }

  prove steps.all_staying(fixes, max_gap) == marks
  stays == whole and cells == whole_cells
}

// Time alone never makes a journey. An animal that's in one place at every fix has none.
pub fn resting_is_never_travel(fixes: [Fix], max_gap: Int, pace: F64, margin: Int) -> Bool {
  require fixes.all(fix => fix.x == fixes[0].x and fix.y == fixes[0].y)
  claim if succeeds { result }

  var marks = List.filled(steps.count(fixes), u8(travelling))
  tally = homerange.mark_steps(fixes, max_gap, pace, margin, edit marks)
  prove every at in 0..marks.size { marks[at] != travelling }

  // A journey begins at a travelling step. Without this step, the proof needs the longer search.
  prove tally.journeys == 0
  not marks.has(travelling) and tally.journeys == 0
}
