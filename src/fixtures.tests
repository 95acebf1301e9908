// The records and helpers that several test files share.

import random
import ../homerange { mark_leaps, mark_steps, mark_wild_fixes }
import ./canvas { Canvas }
import ./grid { Grid }
import ./steps { Tally }
import ./track { Fix }

// Three cells of 100 m in a row.
pub const strip = Grid {
  west: 0.0,
  north: 100.0,
  cell_size: 100.0,
  columns: 3,
  rows: 1,
  impassable: [0; 3],
}

// A precise fix on the line through the middle of the strip.
pub fn strip_fix(time: Int, x: F64) -> Fix { Fix { time, x, y: 50.0, accuracy: 0.01 } }

pub fn hourly(places: [(Int, Int)]) -> List<Fix> {
  List.filled_by(places.size, at => {
    Fix { time: 3600 * at, x: F64(places[at].0), y: F64(places[at].1), accuracy: 10.0 }
  })
}

// One fix at the given place, and then four at (0, 0).
pub fn one_stray(x: Int, y: Int) -> List<Fix> { hourly([(x, y), (0, 0), (0, 0), (0, 0), (0, 0)]) }

// Six fixes that are an hour apart, but for a second more in the middle.
pub fn with_a_gap(xs: [Int; 6]) -> List<Fix> {
  var fixes = hourly(xs.map(x => (x, 0)))
  for edit fix in fixes[3..] { fix.time += 1 }
  fixes
}

pub fn broken_journey() -> List<Fix> { with_a_gap([0, 1000, 2000, 3000, 4000, 5000]) }

// Uneven fixes in and around a square of 240 m, at a real time and place. The first two intervals
// are at most two hours, and about a quarter of the others are longer.
pub fn random_record(edit rng: random.Rng, count: Int) -> List<Fix> {
  var fixes = List<Fix>(), time = 1_780_000_000
  for at in 0..count {
    time += if at > 2 and rng.chance(0.25) {
      7201 + rng.below(2) * 9000
    } else {
      min(rng.between(600, 8000), 7200)
    }

    (x, y) = (519_920.0 + 400.0 * rng.float(), 4_829_920.0 + 400.0 * rng.float())
    fixes.push(Fix { time, x, y, accuracy: 10.0 + 30.0 * rng.float() })
  }

  fixes
}

// The next float in the direction away from 0, and the next one toward it.
pub fn just_beyond(limit: F64) -> F64 { F64.from_bits(limit.bits() + 1) }
pub fn just_short_of(limit: F64) -> F64 { F64.from_bits(limit.bits() - 1) }

// These three give the library's marks in a new list.
pub fn marked_wild(fixes: [Fix], distance: F64) -> List<u8> {
  var marks = List.filled(fixes.size, u8(9))
  count = mark_wild_fixes(fixes, distance, edit marks)
  expect count == marks.count(mark => mark == 1)
  marks
}

pub fn marked_leaps(fixes: [Fix], distance: F64, pace: F64) -> List<u8> {
  var marks = List.filled(max(fixes.size - 1, 0), u8(9))
  count = mark_leaps(fixes, distance, pace, edit marks)
  expect count == marks.count(mark => mark == 1)
  marks
}

pub fn marked_steps(
  fixes: [Fix],
  pace: F64,
  margin: Int,
  max_gap: Int = 3600,
) -> (List<u8>, Tally) {
  var marks = List.filled(max(fixes.size - 1, 0), u8(9))
  tally = mark_steps(fixes, max_gap, pace, margin, edit marks)
  (marks, tally)
}

// The seconds in each cell, then those that were off the grid, and then those that were blocked.
pub fn read_out(canvas: Canvas) -> List<F64> {
  cells = List.filled_by(canvas.grid.impassable.size, cell => canvas.seconds_in(cell))
  cells + [canvas.off_grid_seconds, canvas.blocked_seconds]
}
