import random
import sim
import tasks
import ../homerange { fill_time_grid }
import ./bell { Bell }
import ./canvas { Spot }
import ./fixtures { random_record, strip, strip_fix }
import ./plain

// Paints some seconds in each of two cells, then beyond the grid, and then in an impassable cell.
// Settles that as a million bridged seconds, and returns the seconds and the cells.
fn settled(painted: [F64; 4]) -> ([Int; 3], [Int; 3]) {
  grid = Grid { west: 0.0, north: 1.0, cell_size: 1.0, columns: 3, rows: 1, impassable: [0, 0, 1] }
  var canvas = Canvas.new(grid), cells = [-1; 3]
  for at, mean in [0.5, 1.5, 9.5, 2.5] {
    (across, down) = (Bell { mean, deviation: 0.01 }, Bell { mean: 0.5, deviation: 0.01 })
    canvas.paint(canvas.footprint(Spot { across, down }), painted[at])
  }

  seconds = settle(canvas, 1_000_000, edit cells)
  (seconds, cells)
}

test "a gap is omitted, and the ground that it spans gets nothing" {
  fixes = [strip_fix(-60, 50.0), strip_fix(0, 50.0), strip_fix(61, 250.0), strip_fix(91, 250.0)]
  var cells = [-1; 3]
  ledger = fill_time_grid(fixes, 60, 0.0, strip, edit cells)
  expect cells == [60_000_000, 0, 30_000_000]
  expect ledger.record_seconds == 151 and ledger.used_seconds == 90
  expect ledger.omitted_seconds == 61 and ledger.gap_seconds == 61

  // One more second of allowance bridges it.
  expect fill_time_grid(fixes, 61, 0.0, strip, edit cells).used_seconds == 151
  expect (cells[1] - 30_500_000).abs() < 1000
}

test "each sort of omitted time is reported" {
  fixes = [
    strip_fix(0, 50.0),
    strip_fix(1, 50.0),
    strip_fix(100, 150.0),
    strip_fix(103, 150.0),
    strip_fix(200, 900.0),
  ]
  var cells = [-1; 3]
  grid = Grid { ..strip, impassable: [0, 1, 0] }
  expect fill_time_grid(fixes[..] + [strip_fix(207, 900.0)], 10, 0.0, grid, edit cells) == Ledger {
    record_seconds: 207,
    used_seconds: 1,
    omitted_seconds: 206,
    gap_seconds: 196,
    off_grid_seconds: 7,
    blocked_seconds: 3,
  }

  expect cells == [1_000_000, 0, 0]
}

test "a record with nothing to bridge gives an empty grid" {
  count = each(0..=2)
  var cells = [-1; 3]
  ledger =
    fill_time_grid([strip_fix(0, 50.0), strip_fix(9, 50.0)][..count], 8, 1.0, strip, edit cells)
  expect cells == [0; 3] and ledger.used_seconds == 0
  expect ledger.omitted_seconds == if count == 2 { 9 } else { 0 }
}

test "time is spread as widely as the motion variance and the accuracies say" {
  // Averaged over a bridge of T seconds, the variance along an axis is a sixth of T times the
  // motion variance, plus a third of each fix's own. Counting by cells adds a twelfth of a cell's
  // area.
  variance = each(0.0, 0.5, 4.0)
  expected = 3600.0 * variance / 6.0 + (15.0 * 15.0 + 30.0 * 30.0) / 3.0 + 20.0 * 20.0 / 12.0

  first = Fix { time: 0, x: 320.0, y: 320.0, accuracy: 15.0 }
  fixes = [first, Fix { ..first, time: 3600, accuracy: 30.0 }]
  grid = Grid {
    west: 0.0,
    north: 640.0,
    cell_size: 20.0,
    columns: 32,
    rows: 32,
    impassable: [0; 1024],
  }

  var cells = [0; 1024], across = 0.0, down = 0.0
  _ = fill_time_grid(fixes, 3600, variance, grid, edit cells)
  for at, cell in cells {
    across += F64(cell) / 3600e6 * (20.0 * (F64(at % 32) - 15.5)).powi(2)
    down += F64(cell) / 3600e6 * (20.0 * (F64(at / 32) - 15.5)).powi(2)
  }

  expect (across / expected).is_near(1.0, 0.001) and (down / expected).is_near(1.0, 0.001)
}

test "an animal that rests in a lake is on the shore for just as long as that's in reach" {
  // At a fraction f of these four hours the variance is 900 + 648 f (1 - f), so five deviations are
  // from 150 to 163 m. The shore is in reach while the variance is above (distance / 5)².
  distance = each(152.0, 155.0, 159.0, 162.0)
  expected = 14_400.0 * (1.0 - 4.0 * ((distance / 5.0).powi(2) - 900.0) / 648.0).sqrt()

  first = Fix { time: 0, x: 1000.0 + distance, y: 500.0, accuracy: 30.0 }
  grid = Grid { ..strip, north: 1000.0, cell_size: 1000.0, impassable: [0, 1, 1] }
  var cells = [0; 3]
  ledger = fill_time_grid([first, Fix { ..first, time: 14_400 }], 14_400, 0.17, grid, edit cells)
  expect F64(ledger.used_seconds).is_near(expected, 15.0)
  expect ledger.blocked_seconds == 14_400 - ledger.used_seconds
}

test "a whole record is mapped as the plain version maps it" (seed: u32) {
  set_time_limit(120s)
  var rng = random.new(seed)
  fixes = random_record(edit rng, 5)
  (columns, rows) = if rng.chance(0.5) { (6, 3) } else { (3, 6) }
  impassable = List.filled_by(18, cell => u8(if cell % 8 == 0 { rng.below(3) } else { 0 }))
  grid = Grid { west: 520_000.0, north: 4_830_240.0, cell_size: 40.0, columns, rows, impassable }
  variance = [0.0, 0.3, 3.0, 30.0][rng.below(4)]

  var expected = List.filled(20, 0.0)
  for at in 1..fixes.size {
    if fixes[at].time - fixes[at - 1].time > 7200 { continue }
    for place, seconds in plain.spread(grid, fixes[at - 1], fixes[at], variance) {
      expected[place] += seconds
    }
  }

  var cells = [-1; 18]
  ledger = fill_time_grid(fixes, 7200, variance, grid, edit cells)
  actual =
    cells.map(cell => F64(cell) / 1e6) + [F64(ledger.off_grid_seconds), F64(ledger.blocked_seconds)]
  expect plain.misplaced(actual, expected) < 0.003 and ledger.blocked_seconds == 0
}

test "a call that's refused leaves the grid alone" {
  fixes = [strip_fix(0, 50.0), strip_fix(9, 50.0)]
  var cells = [-1; 3]
  expect fill_time_grid(fixes.reversed(), 9, 1.0, strip, edit cells) fails :out_of_order(1)
  expect fill_time_grid(fixes, -1, 1.0, strip, edit cells) fails :negative_gap
  expect fill_time_grid(
    fixes,
    9,
    each(-1.0, F64.nan(), 1e21),
    strip,
    edit cells,
  ) fails :bad_variance
  expect fill_time_grid(fixes, 9, 1.0, Grid { ..strip, rows: 0 }, edit cells) fails :bad_grid
  expect fill_time_grid(fixes, 9, 1.0, strip, edit cells[..2]) fails :wrong_size
  expect cells == [-1; 3]
}

test "each sort of time is rounded by less than a second, and the grid is scaled to match" {
  (seconds, cells) = settled([200_000.1, 400_000.2, 300_000.4, 99_999.3])
  expect seconds == [600_000, 300_000, 100_000]
  expect (cells[0] - 200_000_000_000).abs() <= 1 and cells[1] == 600_000_000_000 - cells[0]
}

test "painting that loses or makes up more than a millionth of the time is never hidden" {
  (place, sign) = (each(0..4), each(-1.0, 1.0))
  var painted = [250_000.0; 4]
  painted[place] = 250_000.0 + sign * 0.9
  expect settled(painted).0.sum() == 1_000_000
  painted[place] = 250_000.0 + sign * 1.1
  sim.allow_panics(1)
  expect tasks.isolated(() => settled(painted)) fails tasks.StopReport { reason: :panic, .. }
}
