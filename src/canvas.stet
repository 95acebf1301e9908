// Adds up where the animal may have been, one stretch of time after another.

import math
import ./bell { Bell, Profile }
import ./grid { Grid }

// Where the animal may be at one moment, measured in cells from the grid's north-west corner.
pub data Spot { across: Bell, down: Bell }

pub fn spot_on(grid: Grid, x: F64, y: F64, deviation_metres: F64) -> Spot {
  deviation = deviation_metres / grid.cell_size
  Spot {
    across: Bell { mean: (x - grid.west) / grid.cell_size, deviation },
    down: Bell { mean: (grid.north - y) / grid.cell_size, deviation },
  }
}

pub type Canvas {
  pub readonly grid: Grid,
  // Seconds in each cell. An impassable cell's entry means nothing, so read it by `seconds_in`.
  cells: List<F64>,
  pub readonly off_grid_seconds: F64 = 0.0,
  // Time in which every cell that the animal could have reached was impassable.
  pub readonly blocked_seconds: F64 = 0.0,
}
  claim @grid.is_valid() and @cells.size == @grid.impassable.size

pub fn Canvas.new(grid: Grid) -> Canvas {
  proved require grid.is_valid()

  Canvas { grid, cells: List.filled(grid.impassable.size, 0.0) }
}

pub fn Canvas.seconds_in(self, cell: Int) -> F64 {
  require 0 <= cell < @grid.impassable.size

  if @grid.impassable[cell] == 0 { @cells[cell] } else { 0.0 }
}

// How a spot falls on a grid.
pub type Footprint {
  across: Profile,
  down: Profile,
  off_grid: F64,
  // The probability of the places where the animal can be. That includes land beyond the grid.
  pub readonly passable: F64,
}

pub spec fn Footprint.fits(self, grid: Grid) -> Bool {
  @across.fits(grid.columns) and @down.fits(grid.rows)
}

pub simd fn Canvas.footprint(self, spot: Spot) -> Footprint {
  claim result.fits(@grid)

  across = spot.across.profile(@grid.columns)
  down = spot.down.profile(@grid.rows)
  width = across.weights.size

  off_grid = across.outside + down.outside * (1.0 - across.outside)
  var passable = off_grid
  for at, row_weight in down.weights {
    start = (down.first + at) * @grid.columns + across.first
    passable += row_weight * passable_weight(across.weights, @grid.impassable[start..start + width])
  }

  Footprint { across, down, off_grid, passable }
}

// Spreads `seconds` over a footprint. The animal can't have been in an impassable cell, so the rest
// of the footprint shares that cell's part in proportion.
pub simd fn Canvas.paint(edit self, footprint: Footprint, seconds: F64) {
  proved require footprint.fits(@grid)

  Footprint { across, down, off_grid, passable } = footprint
  if passable == 0.0 {
    @blocked_seconds += seconds
    return
  }

  @off_grid_seconds += seconds * off_grid / passable
  width = across.weights.size
  for at, row_weight in down.weights {
    start = (down.first + at) * @grid.columns + across.first
    add_scaled(edit @cells[start..start + width], across.weights, seconds * row_weight / passable)
  }
}

inline fn passable_weight(weights: [F64], impassable: [u8]) -> F64 {
  math.sum_of_pairs(weights, impassable, (weight, mark) => if mark == 0 { weight } else { 0.0 })
}

inline fn add_scaled(edit cells: [F64], weights: [F64], scale: F64) {
  require cells.size == weights.size

  for at in 0..cells.size { cells[at] += scale * weights[at] }
}
