import sim
import tasks
import ./bell { Bell }
import ./canvas { Spot }

// Paints some seconds in each of two cells, then beyond the grid, and then in an impassable cell.
// Settles that as a million bridged seconds, and returns the seconds and the cells.
fn settled(painted: [F64; 4]) -> ([Int; 3], [Int; 3]) {
  grid = Grid { west: 0.0, north: 1.0, cell_size: 1.0, columns: 3, rows: 1, impassable: [0, 0, 1] }
  var canvas = Canvas.new(grid), cells = [-1; 3]
  for at, mean in [0.5, 1.5, 9.5, 2.5] {
    (across, down) = (Bell { mean, deviation: 0.01 }, Bell { mean: 0.5, deviation: 0.01 })
    canvas.paint(canvas.footprint(Spot { across, down }), painted[at])
  }

  seconds = settle(canvas, 1_000_000, edit cells)
  (seconds, cells)
}

test "each sort of time is rounded by less than a second, and the grid is scaled to match" {
  (seconds, cells) = settled([200_000.1, 400_000.2, 300_000.4, 99_999.3])
  expect seconds == [600_000, 300_000, 100_000]
  expect (cells[0] - 200_000_000_000).abs() <= 1 and cells[1] == 600_000_000_000 - cells[0]
}

test "painting that loses or makes up more than a millionth of the time is never hidden" {
  (place, sign) = (each(0..4), each(-1.0, 1.0))
  var painted = [250_000.0; 4]
  painted[place] = 250_000.0 + sign * 0.9
  expect settled(painted).0.sum() == 1_000_000
  painted[place] = 250_000.0 + sign * 1.1
  sim.allow_panics(1)
  expect tasks.isolated(() => settled(painted)) fails tasks.StopReport { reason: :panic, .. }
}
