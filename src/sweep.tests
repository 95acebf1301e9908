import random
import ./fixtures { read_out }
import ./plain { misplaced }
import ./track { Fix }

fn grid_of(impassable: [u8], columns: Int, cell_size: F64) -> Grid {
  rows = impassable.size / columns
  grid = Grid { west: 0.0, north: F64(rows) * cell_size, cell_size, columns, rows, impassable }
  grid.check()
  grid
}

fn bridge_of(from: (F64, F64), to: (F64, F64), accuracy: F64) -> Bridge {
  Bridge {
    from: Fix { time: 0, x: from.0, y: from.1, accuracy },
    to: Fix { time: 3600, x: to.0, y: to.1, accuracy },
  }
}

fn swept(grid: Grid, bridge: Bridge, variance: F64) -> List<F64> {
  var canvas = Canvas.new(grid)
  paint_bridge(edit canvas, bridge, variance)
  read_out(canvas)
}

test "a bridge is spread as the plain version spreads it" (seed: u32) {
  set_time_limit(120s)
  var rng = random.new(seed)

  impassable = List.filled_by(30, cell => u8(Int(cell % 7 == 0 and rng.chance(0.5))))
  grid = grid_of(impassable, 6, 40.0)
  var ends = List<Fix>()
  for time in [0, 3600] {
    (x, y) = (400.0 * rng.float() - 80.0, 400.0 * rng.float() - 100.0)
    ends.push(Fix { time, x, y, accuracy: 10.0 + 30.0 * rng.float() })
  }

  bridge = Bridge { from: ends[0], to: ends[1] }
  variance = [0.0, 0.3, 3.0, 30.0][rng.below(4)]
  expected = plain.spread(grid, bridge.from, bridge.to, variance)
  expect misplaced(swept(grid, bridge, variance), expected) < 0.003
}

test "so is a bridge on any terrain, however much of it is impassable" (seed: u32) {
  set_time_limit(120s)
  var rng = random.new(seed)

  // Shores are often near the limit of the animal's reach, where a small change matters most.
  (cover, accuracy) = ([0.3, 0.6, 0.9, 1.0][rng.below(4)], 3.0 + 27.0 * rng.float())
  grid = grid_of(List.filled_by(20, _ => u8(Int(rng.chance(cover)))), 5, 100.0)
  (x, y) = (500.0 * rng.float(), 400.0 * rng.float())
  step = accuracy * [0.0, 0.3, 3.0, 30.0][rng.below(4)]
  from = Fix { time: 0, x, y, accuracy }
  to = Fix {
    time: 3600,
    x: x + step * rng.normal(),
    y: y + step * rng.normal(),
    accuracy: accuracy * [0.3, 1.0, 1.0, 3.0][rng.below(4)],
  }

  variance = accuracy * accuracy / 3600.0 * [0.0, 2.0, 2.8, 10.0, 100.0][rng.below(5)]
  expected = plain.spread(grid, from, to, variance, steps: 10_000)
  expect misplaced(swept(grid, Bridge { from, to }, variance), expected) < 0.003
}

test "a resting animal's time is spread as the plain version spreads it" {
  // With a variance of 0.3, this was once a single slice that misplaced 1% of the time.
  from = Fix { time: 0, x: 126.2, y: 20.2, accuracy: 28.2 }
  to = Fix { time: 6754, x: 128.9, y: 26.6, accuracy: 29.7 }
  grid = grid_of(List.filled_by(18, cell => u8(Int(cell == 0 or cell == 8))), 6, 40.0)
  variance = F64(each(0..=20)) / 20.0
  expected = plain.spread(grid, from, to, variance)
  expect misplaced(swept(grid, Bridge { from, to }, variance), expected) < 0.003
}

test "a short step is spread as the plain version spreads it, even if it ends where it began" {
  step = each(0.0, 4.0, 7.0, 10.0, 20.0)
  bridge = bridge_of((60.0, 60.0), (60.0 + step, 60.0 + step), 30.0)
  (grid, variance) = (grid_of([0; 16], 4, 30.0), each(0.0, 0.3, 0.5, 3.0))
  expected = plain.spread(grid, bridge.from, bridge.to, variance)
  expect misplaced(swept(grid, bridge, variance), expected) < 0.003
}

test "a bridge matches the time that simulated walkers spend in each cell" {
  (walkers, steps, variance, accuracy) = (4000, 60, 4.0, 15.0)
  var rng = random.new(3), counted = List.filled(27, 0.0)
  for _ in 0..walkers {
    // Each axis is a free walk, tilted so that it starts and ends where the animal really was.
    var paths = List<List<F64>>()
    for (from, to) in [(70.0, 190.0), (60.0, 160.0)] {
      var walk: List<F64> = [0.0]
      for at in 0..2 * steps {
        walk.push(walk[at] + (variance * 1800.0 / F64(steps)).sqrt() * rng.normal())
      }

      start = from + accuracy * rng.normal()
      tilt = (to + accuracy * rng.normal() - start - walk[2 * steps]) / F64(2 * steps)
      paths.push(List.filled_by(steps, at => start + walk[2 * at + 1] + tilt * F64(2 * at + 1)))
    }

    for at in 0..steps {
      column = (paths[0][at] / 50.0).floor().to_int(0, 4)
      row = (5.0 - paths[1][at] / 50.0).floor().to_int(0, 4)
      cell = if column is some(c) and row is some(r) { r * 5 + c } else { 25 }
      counted[cell] += 3600.0 / F64(walkers * steps)
    }
  }

  bridge = bridge_of((70.0, 60.0), (190.0, 160.0), accuracy)
  expect misplaced(swept(grid_of([0; 25], 5, 50.0), bridge, variance), counted) < 0.015
}

test "a fast straight run leaves the same time in every cell that it crosses" {
  bridge = bridge_of((0.0, 15.0), (6000.0, 15.0), each(0.001, 2.0))
  seconds = swept(grid_of([0; 200], 200, 30.0), bridge, 0.0)
  expect seconds[1..199].all(each_cell => each_cell.is_near(18.0, 0.02))
}

test "so does a run from north to south, on a grid that's taller than it's wide" {
  bridge = bridge_of((15.0, 6000.0), (15.0, 0.0), each(0.001, 2.0))
  seconds = swept(grid_of([0; 200], 1, 30.0), bridge, 0.0)
  expect seconds[1..199].all(each_cell => each_cell.is_near(18.0, 0.02))
}

test "a bridge from far away leaves just the time that it takes to cross the grid" {
  bridge = bridge_of((-1e9, 1000.0), (1e9, 1000.0), 0.001)
  seconds = swept(grid_of([0; 4], 2, 1000.0), bridge, 0.0)
  expect seconds[..4].all(each_cell => each_cell.is_near(0.0009, 1e-5))
}

test "the middle of a crossing of a wide lake is blocked, and the rest is on its shores" {
  var canvas = Canvas.new(grid_of([0, 1, 1, 0], 4, 1000.0))
  paint_bridge(edit canvas, bridge_of((500.0, 500.0), (3500.0, 500.0), 0.01), 0.0)
  expect canvas.blocked_seconds.is_near(2400.0, 0.5)
  expect canvas.seconds_in(0).is_near(600.0, 0.5) and canvas.seconds_in(3).is_near(600.0, 0.5)
}

test "on a fast run across many streams, each bank has the time in which it's in reach" {
  // The run covers a metre in 0.6 seconds, and a bank reaches five deviations into each stream.
  grid = grid_of(List.filled_by(200, cell => u8(cell % 2)), 200, 30.0)
  seconds = swept(grid, bridge_of((0.0, 15.0), (6000.0, 15.0), 2.0), 0.0)
  for cell in 2..200 by 2 {
    fraction = (F64(cell) + 0.5) / 200.0
    deviation = 2.0 * (fraction.powi(2) + (1.0 - fraction).powi(2)).sqrt()
    expect seconds[cell].is_near(0.6 * (30.0 + 10.0 * deviation), 0.05)
  }
}

test "a short step in midstream is shared by the two banks as the plain version shares it" {
  // The banks are from one to five deviations away, and each step is just short of another slice.
  accuracy = 50.0 / (F64(each(4..=20)) / 4.0)
  step = accuracy * each(0.24, 0.48, 0.96, 1.92)
  start = 150.0 + accuracy * each(-0.3, 0.0, 0.2)
  bridge = bridge_of((start, 50.0), (start + step, 50.0), accuracy)
  variance = accuracy * accuracy / 3600.0 * each(0.0, 2.0, 2.8)
  grid = grid_of([0, 1, 0], 3, 100.0)
  expected = plain.spread(grid, bridge.from, bridge.to, variance, steps: 2000)
  expect misplaced(swept(grid, bridge, variance), expected) < 0.003
}
