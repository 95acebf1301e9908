const pasture = Grid {
  west: 0.0,
  north: 60.0,
  cell_size: 30.0,
  columns: 3,
  rows: 2,
  impassable: [0; 6],
}

expect pasture.check() succeeds
expect Grid { ..pasture, west: F64.nan() }.check() fails :bad_grid
expect Grid { ..pasture, north: F64.infinity() }.check() fails :bad_grid
expect Grid { ..pasture, cell_size: 0.0 }.check() fails :bad_grid
expect Grid { ..pasture, columns: -3, rows: -2 }.check() fails :bad_grid
expect Grid { ..pasture, rows: 3 }.check() fails :wrong_size
expect Grid { ..pasture, rows: Int.max_value() }.check() fails :wrong_size
