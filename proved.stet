// Rules that span several calls of the library. Each function makes the real calls.

import ./homerange
import ./src/grid { Grid }
import ./src/ranges
import ./src/track { Fix }

// Every cell in a smaller percentage range is in each larger one.
pub fn ranges_are_nested(microseconds: [Int], smaller: Int, larger: Int) -> Bool {
  require smaller <= larger
  claim if succeeds { result }
  claim succeeds == (1 <= smaller and larger <= 100 and ranges.is_time_grid(microseconds))

  var inner = List.filled(microseconds.size, u8(0)), outer = List.filled(microseconds.size, u8(0))
  _ = homerange.fill_range_mask(microseconds, smaller, edit inner)
  _ = homerange.fill_range_mask(microseconds, larger, edit outer)
  for at, mark in inner {
    if mark == 1 and outer[at] != 1 { return false }
  }

  true
}

// Any grid that fill_time_grid fills can be outlined, and then no impassable cell is in a range or
// a corridor.
pub fn outlines_avoid_impassable_cells(
  fixes: [Fix],
  max_gap: Int,
  motion_variance: F64,
  grid: Grid,
  core_percent: Int,
  outer_percent: Int,
) -> Bool {
  require 1 <= core_percent <= outer_percent <= 100
  claim if succeeds { result }

  size = grid.impassable.size
  var microseconds = List.filled(size, 0)
  _ = homerange.fill_time_grid(fixes, max_gap, motion_variance, grid, edit microseconds)

  var range = List.filled(size, u8(1)), corridor = List.filled(size, u8(1))
  _ = homerange.fill_range_mask(microseconds, outer_percent, edit range) catch _ { return false }
  _ = homerange.fill_corridor_mask(
    microseconds,
    core_percent,
    outer_percent,
    edit corridor,
  ) catch _ {
    return false
  }

  for at, mark in grid.impassable {
    if mark != 0 and (range[at] != 0 or corridor[at] != 0) { return false }
  }

  true
}

// The core and the corridors make up the outer range between them, with no cell in both.
pub fn corridors_complete_the_core(
  microseconds: [Int],
  core_percent: Int,
  outer_percent: Int,
) -> Bool {
  require 1 <= core_percent <= outer_percent <= 100
  claim if succeeds { result }
  claim succeeds == ranges.is_time_grid(microseconds)

  blank = List.filled(microseconds.size, u8(0))
  var core = copy blank, corridor = copy blank, outer = copy blank
  _ = homerange.fill_range_mask(microseconds, core_percent, edit core)
  _ = homerange.fill_range_mask(microseconds, outer_percent, edit outer)
  _ = homerange.fill_corridor_mask(microseconds, core_percent, outer_percent, edit corridor)
  for at, mark in outer {
    if Int(core[at]) + corridor[at] != mark { return false }
  }

  true
}
