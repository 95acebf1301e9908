// A slow, plain version for the tests to compare with. It shares no code with the library.

import math
import ./grid { Grid }
import ./track { Fix }

// The part of the expected time that would have to be moved to turn one answer into the other.
pub fn misplaced(actual: [F64], expected: [F64]) -> F64 {
  math.sum_of_pairs(actual, expected, (x, y) => (x - y).abs()) / 2.0 / math.sum(expected)
}

// The chance that a standard normal value is below z, given that it's within 5 of 0.
fn chance_below(z: F64) -> F64 {
  (low, high) = ((5.0 / 2.0.sqrt()).erfc(), (-5.0 / 2.0.sqrt()).erfc())
  if z.abs() >= 5.0 {
    return if z < 0.0 { 0.0 } else { 1.0 }
  }

  here = (-z / 2.0.sqrt()).erfc()
  (here - low) / (high - low)
}

// The seconds that one bridge leaves in each cell, then those that are off the grid, and then those
// that are blocked. It applies NOTES.md's rules at many evenly spaced moments.
pub fn spread(grid: Grid, from: Fix, to: Fix, variance: F64, steps: Int = 1000) -> List<F64> {
  seconds = F64(to.time - from.time)
  var totals = List.filled(grid.impassable.size + 2, 0.0)
  for step in 0..steps {
    b = (F64(step) + 0.5) / F64(steps)
    a = 1.0 - b
    errors = a * a * from.accuracy * from.accuracy + b * b * to.accuracy * to.accuracy
    deviation = (seconds * a * b * variance + errors).sqrt()
    west_of = List.filled_by(grid.columns + 1, edge => {
      chance_below((grid.west + F64(edge) * grid.cell_size - a * from.x - b * to.x) / deviation)
    })

    south_of = List.filled_by(grid.rows + 1, edge => {
      chance_below((grid.north - F64(edge) * grid.cell_size - a * from.y - b * to.y) / deviation)
    })

    var chances = List<F64>()
    for cell, mark in grid.impassable {
      (row, column) = (cell / grid.columns, cell % grid.columns)
      chance = (west_of[column + 1] - west_of[column]) * (south_of[row] - south_of[row + 1])
      chances.push(if mark == 0 { chance } else { 0.0 })
    }

    on_grid = (west_of[grid.columns] - west_of[0]) * (south_of[0] - south_of[grid.rows])
    chances.push(1.0 - on_grid)
    is_blocked = math.sum(chances) == 0.0
    chances.push(if is_blocked { 1.0 } else { 0.0 })
    possible = math.sum(chances)
    for at, chance in chances { totals[at] += seconds / F64(steps) * chance / possible }
  }

  totals
}

// The misfit of a motion variance to a whole record: the negative log likelihood of each fix that
// can be withheld, given its neighbours, apart from a constant.
pub fn misfit(fixes: [Fix], max_gap: Int, variance: F64) -> F64 {
  var total = 0.0
  for at in 2..fixes.size {
    (from, fix, to) = (fixes[at - 2], fixes[at - 1], fixes[at])
    if fix.time - from.time > max_gap or to.time - fix.time > max_gap { continue }
    (early, late) = (F64(fix.time - from.time), F64(to.time - fix.time))
    (a, b) = (late / (early + late), early / (early + late))
    expected = variance * early * late / (early + late)
      + (a * from.accuracy).powi(2)
      + (b * to.accuracy).powi(2)
      + fix.accuracy.powi(2)
    for miss in [fix.x - a * from.x - b * to.x, fix.y - a * from.y - b * to.y] {
      total += (expected.ln() + miss * miss / expected) / 2.0
    }
  }

  total
}

// A 1 for each wild place, and a 0 for the others. They're in whole metres, so nothing is rounded.
pub fn wild_marks(places: [(Int, Int)], distance: Int) -> List<u8> {
  List.filled_by(places.size, at => {
    if places.size < 5 { return 0 }

    // At either end of the record too, a fix's five are the nearest to it in order.
    five = List.filled_by(places.size, other => other).sorted_by(other => (other - at).abs())[..5]
    east = places[at].0 - five.map(other => places[other].0).sorted()[2]
    north = places[at].1 - five.map(other => places[other].1).sorted()[2]
    u8(if east * east + north * north > distance * distance { 1 } else { 0 })
  })
}

// Each step's mark, for fixes and a pace that are in whole metres, so that nothing is rounded.
pub fn step_marks(fixes: [Fix], max_gap: Int, pace: Int, margin: Int) -> List<u8> {
  all = List.filled_by(fixes.size, at => at)
  gaps = all.filter(at => at > 0 and fixes[at].time - fixes[at - 1].time > max_gap)
  all.filter(end => end > 0).map(end => {
    if gaps.has(end) { return 2 }
    widened = all.filter(at => {
      fixes[end - 1].time - fixes[at].time <= margin
        and fixes[at].time - fixes[end].time <= margin
        and not gaps.any(gap => min(at, end) < gap <= max(at, end))
    })

    (from, to) = (fixes[widened[0]], fixes[widened[widened.size - 1]])
    (east, north) = (3600 * whole(to.x - from.x), 3600 * whole(to.y - from.y))
    at_pace = i128(pace * (to.time - from.time))
    u8(if east * east + north * north > at_pace * at_pace { 1 } else { 0 })
  })
}

fn whole(metres: F64) -> i128 {
  i128(metres.to_int() else panic("a position should be a number"))
}
