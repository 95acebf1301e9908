import ./fixtures { read_out }

// Paints 120 seconds on three columns and two rows of 100 m cells, and reads them out.
fn painted(impassable: [u8], x: F64, y: F64) -> List<F64> {
  grid = Grid { west: 1000.0, north: 5200.0, cell_size: 100.0, columns: 3, rows: 2, impassable }
  grid.check()
  var canvas = Canvas.new(grid)
  canvas.paint(canvas.footprint(spot_on(grid, x, y, 5.0)), 120.0)
  read_out(canvas)
}

test "cells go row by row from the north-west" {
  expect painted([0; 6], 1250.0, 5150.0) == [0.0, 0.0, 120.0, 0.0, 0.0, 0.0, 0.0, 0.0]
  expect painted([0; 6], 1050.0, 5050.0) == [0.0, 0.0, 0.0, 120.0, 0.0, 0.0, 0.0, 0.0]
}

test "an impassable cell's part goes to the rest of the spot" {
  expect painted([0; 6], 1100.0, 5100.0) == [30.0, 30.0, 0.0, 30.0, 30.0, 0.0, 0.0, 0.0]
  expect painted([0, 255, 0, 0, 0, 0], 1100.0, 5100.0)
    == [40.0, 0.0, 0.0, 40.0, 40.0, 0.0, 0.0, 0.0]
}

test "time beyond the edge isn't pushed back in" {
  expect painted([0; 6], 1000.0, 5200.0) == [30.0, 0.0, 0.0, 0.0, 0.0, 0.0, 90.0, 0.0]
  expect painted([1; 6], 1000.0, 5200.0) == [0.0, 0.0, 0.0, 0.0, 0.0, 0.0, 120.0, 0.0]
  expect painted([0; 6], each(0.0, 1150.0, 9e8), each(0.0, 9e8))
    == [0.0, 0.0, 0.0, 0.0, 0.0, 0.0, 120.0, 0.0]
}

test "a shore gets all of a spot's time until it's five deviations away" {
  lake: [u8; 6] = [0, 1, 0, 0, 0, 0]
  expect painted(lake, 1124.9, 5150.0)[0].is_near(120.0, 1e-9)
  expect painted(lake, 1125.1, 5150.0) == [0.0, 0.0, 0.0, 0.0, 0.0, 0.0, 0.0, 120.0]
}

test "a spot that's all impassable is blocked" {
  expect painted([0, 1, 0, 0, 0, 0], 1150.0, 5150.0) == [0.0, 0.0, 0.0, 0.0, 0.0, 0.0, 0.0, 120.0]
}
