import random
import ./src/fixtures {
  broken_journey, hourly, just_beyond, just_short_of, marked_steps, random_record, strip, strip_fix,
}
import ./src/plain

test "a gap is omitted, and the ground that it spans gets nothing" {
  fixes = [strip_fix(-60, 50.0), strip_fix(0, 50.0), strip_fix(61, 250.0), strip_fix(91, 250.0)]
  var cells = [-1; 3]
  ledger = fill_time_grid(fixes, 60, 0.0, strip, edit cells)
  expect cells == [60_000_000, 0, 30_000_000]
  expect ledger.record_seconds == 151 and ledger.used_seconds == 90
  expect ledger.omitted_seconds == 61 and ledger.gap_seconds == 61

  // One more second of allowance bridges it.
  expect fill_time_grid(fixes, 61, 0.0, strip, edit cells).used_seconds == 151
  expect (cells[1] - 30_500_000).abs() < 1000
}

test "time is spread as widely as the motion variance and the accuracies say" {
  // Averaged over a bridge of T seconds, the variance along an axis is a sixth of T times the
  // motion variance, plus a third of each fix's own. Counting by cells adds a twelfth of a cell's
  // area.
  variance = each(0.0, 0.5, 4.0)
  expected = 3600.0 * variance / 6.0 + (15.0 * 15.0 + 30.0 * 30.0) / 3.0 + 20.0 * 20.0 / 12.0

  first = Fix { time: 0, x: 320.0, y: 320.0, accuracy: 15.0 }
  fixes = [first, Fix { ..first, time: 3600, accuracy: 30.0 }]
  grid = Grid {
    west: 0.0,
    north: 640.0,
    cell_size: 20.0,
    columns: 32,
    rows: 32,
    impassable: [0; 1024],
  }

  var cells = [0; 1024], across = 0.0, down = 0.0
  _ = fill_time_grid(fixes, 3600, variance, grid, edit cells)
  for at, cell in cells {
    across += F64(cell) / 3600e6 * (20.0 * (F64(at % 32) - 15.5)).powi(2)
    down += F64(cell) / 3600e6 * (20.0 * (F64(at / 32) - 15.5)).powi(2)
  }

  expect (across / expected).is_near(1.0, 0.001) and (down / expected).is_near(1.0, 0.001)
}

test "no fix is predicted across a gap" {
  // The middle fix of these is 50 m from its prediction, so (50² / 2 - 1.5 * 0.01²) / 30 = 41.67.
  close = [strip_fix(0, 0.0), strip_fix(60, 100.0), strip_fix(120, 100.0)]
  far = each(9e4, -3.0)
  fixes = [strip_fix(-61, far)][..] + close[..] + [strip_fix(181, far), strip_fix(241, 0.0)]
  motion = estimate_motion(fixes, 60)
  expect motion.withheld_fixes == 1 and motion.variance.is_near(41.67, 0.01)
  expect estimate_motion(fixes, 61).withheld_fixes == 4
  expect estimate_motion(fixes, each(0, 59)) fails :too_few_fixes
  expect estimate_motion(fixes, -1) fails :negative_gap
  expect estimate_motion(fixes.reversed(), 60) fails :out_of_order(1)
}

test "a whole record is mapped as the plain version maps it" (seed: u32) {
  set_time_limit(120s)
  var rng = random.new(seed)
  fixes = random_record(edit rng, 5)
  (columns, rows) = if rng.chance(0.5) { (6, 3) } else { (3, 6) }
  impassable = List.filled_by(18, cell => u8(if cell % 8 == 0 { rng.below(3) } else { 0 }))
  grid = Grid { west: 520_000.0, north: 4_830_240.0, cell_size: 40.0, columns, rows, impassable }
  variance = [0.0, 0.3, 3.0, 30.0][rng.below(4)]

  var expected = List.filled(20, 0.0)
  for at in 1..fixes.size {
    if fixes[at].time - fixes[at - 1].time > 7200 { continue }
    for place, seconds in plain.spread(grid, fixes[at - 1], fixes[at], variance) {
      expected[place] += seconds
    }
  }

  var cells = [-1; 18]
  ledger = fill_time_grid(fixes, 7200, variance, grid, edit cells)
  actual =
    cells.map(cell => F64(cell) / 1e6) + [F64(ledger.off_grid_seconds), F64(ledger.blocked_seconds)]
  expect plain.misplaced(actual, expected) < 0.003 and ledger.blocked_seconds == 0
}

test "by the plain version, no variance fits a whole record better than its estimate" (seed: u32) {
  var rng = random.new(seed)
  fixes = random_record(edit rng, rng.between(3, 12))
  variance = estimate_motion(fixes, 7200).variance
  best = plain.misfit(fixes, 7200, variance)
  for other in [0.0, 0.999 * variance, 1.001 * variance]
      + List.filled_by(40, rung => (F64(rung - 20) / 2.0).exp()) {
    expect best <= plain.misfit(fixes, 7200, other) + 1e-9
  }
}

test "the wildest record that's allowed has an estimate that the time grid accepts" {
  corner = Fix { time: 0, x: -1e9, y: -1e9, accuracy: 0.001 }
  fixes = [corner, Fix { ..corner, time: 1, x: 1e9, y: 1e9 }, Fix { ..corner, time: 2 }]
  variance = estimate_motion(fixes, 1).variance
  expect (variance / 8e18).is_near(1.0, 1e-9)
  var cells = [0; 3]
  expect fill_time_grid(fixes, 1, variance, strip, edit cells).off_grid_seconds == 2
}

test "each sort of omitted time is reported" {
  fixes = [
    strip_fix(0, 50.0),
    strip_fix(1, 50.0),
    strip_fix(100, 150.0),
    strip_fix(103, 150.0),
    strip_fix(200, 900.0),
  ]
  var cells = [-1; 3]
  grid = Grid { ..strip, impassable: [0, 1, 0] }
  expect fill_time_grid(fixes[..] + [strip_fix(207, 900.0)], 10, 0.0, grid, edit cells) == Ledger {
    record_seconds: 207,
    used_seconds: 1,
    omitted_seconds: 206,
    gap_seconds: 196,
    off_grid_seconds: 7,
    blocked_seconds: 3,
  }

  expect cells == [1_000_000, 0, 0]
}

test "an animal that rests in a lake is on the shore for just as long as that's in reach" {
  // At a fraction f of these four hours the variance is 900 + 648 f (1 - f), so five deviations are
  // from 150 to 163 m. The shore is in reach while the variance is above (distance / 5)².
  distance = each(152.0, 155.0, 159.0, 162.0)
  expected = 14_400.0 * (1.0 - 4.0 * ((distance / 5.0).powi(2) - 900.0) / 648.0).sqrt()

  first = Fix { time: 0, x: 1000.0 + distance, y: 500.0, accuracy: 30.0 }
  grid = Grid { ..strip, north: 1000.0, cell_size: 1000.0, impassable: [0, 1, 1] }
  var cells = [0; 3]
  ledger = fill_time_grid([first, Fix { ..first, time: 14_400 }], 14_400, 0.17, grid, edit cells)
  expect F64(ledger.used_seconds).is_near(expected, 15.0)
  expect ledger.blocked_seconds == 14_400 - ledger.used_seconds
}

test "a record with nothing to bridge gives an empty grid" {
  count = each(0..=2)
  var cells = [-1; 3]
  ledger =
    fill_time_grid([strip_fix(0, 50.0), strip_fix(9, 50.0)][..count], 8, 1.0, strip, edit cells)
  expect cells == [0; 3] and ledger.used_seconds == 0
  expect ledger.omitted_seconds == if count == 2 { 9 } else { 0 }
}

test "a call that's refused leaves the grid alone" {
  fixes = [strip_fix(0, 50.0), strip_fix(9, 50.0)]
  var cells = [-1; 3]
  expect fill_time_grid(fixes.reversed(), 9, 1.0, strip, edit cells) fails :out_of_order(1)
  expect fill_time_grid(fixes, -1, 1.0, strip, edit cells) fails :negative_gap
  expect fill_time_grid(
    fixes,
    9,
    each(-1.0, F64.nan(), 1e21),
    strip,
    edit cells,
  ) fails :bad_variance
  expect fill_time_grid(fixes, 9, 1.0, Grid { ..strip, rows: 0 }, edit cells) fails :bad_grid
  expect fill_time_grid(fixes, 9, 1.0, strip, edit cells[..2]) fails :wrong_size
  expect cells == [-1; 3]
}

test "a fix is accepted at each of README.md's limits, and refused just past it" {
  sign = each(-1, 1)
  (time, metres) = (sign * 1_000_000_000_000, F64(sign) * 1e9)
  extreme = Fix { time, x: metres, y: metres, accuracy: each(0.001, 1e9) }
  expect check_fixes([extreme]) succeeds
  expect check_fixes([Fix { ..extreme, time: time + sign }]) fails :bad_time(0)
  expect check_fixes([Fix { ..extreme, x: just_beyond(metres) }]) fails :bad_position(0)
  expect check_fixes([Fix { ..extreme, y: just_beyond(metres) }]) fails :bad_position(0)
  for accuracy in [just_short_of(0.001), just_beyond(1e9)] {
    expect check_fixes([Fix { ..extreme, accuracy }]) fails :bad_accuracy(0)
  }
}

test "a grid and a variance are accepted at each limit, and refused just past it" {
  metres = each(-1e9, 1e9)
  extreme = Grid { ..strip, west: metres, north: metres, cell_size: each(0.001, 1e9) }
  fixes = [strip_fix(0, 50.0), strip_fix(9, 50.0)]
  var cells = [0; 3]
  expect fill_time_grid(fixes, 9, each(0.0, 1e20), extreme, edit cells) succeeds
  for variance in [-1e-300, just_beyond(1e20)] {
    expect fill_time_grid(fixes, 9, variance, extreme, edit cells) fails :bad_variance
  }

  for grid in [
    Grid { ..extreme, west: just_beyond(metres) },
    Grid { ..extreme, north: just_beyond(metres) },
    Grid { ..extreme, cell_size: just_short_of(0.001) },
    Grid { ..extreme, cell_size: just_beyond(1e9) },
  ] {
    expect fill_time_grid(fixes, 9, 1.0, grid, edit cells) fails :bad_grid
  }
}

test "records at the ends of every range are accounted for" (seed: u32) {
  set_time_limit(120s)
  var rng = random.new(seed), fixes = List<Fix>()
  places = [-1e9, -1.0, 0.0, 0.001, 0.0025, 60.0, 1e9]
  lengths = [0.001, 1.0, 30.0, 1e9]
  for time in [-1_000_000_000_000, -1, 0, 1, 3600, 1_000_000_000_000] {
    (x, y) = (places[rng.below(7)], places[rng.below(7)])
    if rng.chance(0.7) {
      fixes.push(Fix { time, x, y, accuracy: lengths[rng.below(4)] })
    }
  }

  impassable = List.filled_by(9, _ => u8(rng.below(2)))
  (west, north) = (places[rng.below(7)], places[rng.below(7)])
  grid = Grid { west, north, cell_size: lengths[rng.below(4)], columns: 3, rows: 3, impassable }
  max_gap = [1, 3600, Int.max_value()][rng.below(3)]
  estimate = estimate_motion(fixes, max_gap).variance catch :too_few_fixes { 1.0 }

  var cells = [0; 9]
  ledger = fill_time_grid(fixes, max_gap, [0.0, estimate, 1e20][rng.below(3)], grid, edit cells)
  expect ledger.used_seconds + ledger.omitted_seconds == ledger.record_seconds
  expect cells.sum() == ledger.used_seconds * 1_000_000
  for at, cell in cells { expect cell >= 0 and (impassable[at] == 0 or cell == 0) }
}

test "each kind has its own variance, and a changed mark is obeyed" {
  fixes = hourly([(0, 0), (0, 90), (0, 0), (1000, 300), (2000, 0)])
  marks = marked_steps(fixes, 500.0, 0).0
  expect marks == [0, 0, 1, 1]
  staying = estimate_motion_of_kind(fixes, 3600, marks, 0)
  expect staying.variance.is_near(2.17, 0.005) and staying.withheld_fixes == 1
  travelling = estimate_motion_of_kind(fixes, 3600, marks, 1)
  expect travelling.variance.is_near(24.92, 0.005) and travelling.withheld_fixes == 1

  changed = estimate_motion_of_kind(fixes, 3600, [0, 0, 0, 1], 0)
  expect changed.variance.is_near(41.05, 0.005) and changed.withheld_fixes == 2
  expect estimate_motion_of_kind(fixes, 3600, [0, 0, 0, 1], 1) fails :too_few_of_kind
}

// Marks a record with an allowed gap of 7200, and gives each other step a kind at random.
fn random_marks(edit rng: random.Rng, fixes: [Fix]) -> List<u8> {
  var marks = marked_steps(fixes, 1.0, 0, 7200).0
  for edit mark in marks {
    if mark != 2 { mark = u8(rng.below(2)) }
  }

  marks
}

// The record with each step of the other kind stretched into a gap, for an allowed gap of 7200.
fn with_only(kind: Int, fixes: [Fix], marks: [u8]) -> List<Fix> {
  var stretched = copy fixes
  for at, mark in marks {
    if mark == kind { continue }
    for edit later in stretched[at + 1..] { later.time += 7200 }
  }

  stretched
}

test "a kind's estimate is that of a record with gaps in place of the other kind" (seed: u32) {
  var rng = random.new(seed)
  fixes = random_record(edit rng, rng.below(20))
  marks = random_marks(edit rng, fixes)
  for kind in [0, 1] {
    expected = estimate_motion(with_only(kind, fixes, marks), 7200) catch :too_few_fixes {
      expect estimate_motion_of_kind(fixes, 7200, marks, kind) fails :too_few_of_kind
      continue
    }

    expect estimate_motion_of_kind(fixes, 7200, marks, kind) == expected
  }
}

// Marks that are refused for `broken_journey`, and why.
const bad_marks: List<(List<u8>, Problem)> = [
  ([1, 1, 1, 1, 1], :wrong_gap_mark(2)),
  ([1, 1, 0, 1, 1], :wrong_gap_mark(2)),
  ([1, 2, 2, 1, 1], :wrong_gap_mark(1)),
  ([3, 1, 2, 1, 1], :bad_mark(0)),
  ([1, 2, 2, 255, 1], :wrong_gap_mark(1)),
  ([1, 1, 255, 2, 1], :bad_mark(2)),
  ([1, 1, 2, 1, 1, 1], :wrong_step_count),
  ([1, 1, 2, 1], :wrong_step_count),
]

test "a kind's estimate is refused if its marks or its kind are wrong" {
  fixes = broken_journey()
  (bad, expected) = bad_marks[each(0..bad_marks.size)]
  expect estimate_motion_of_kind(fixes, 3600, bad, each(0, 1)) fails problem and problem == expected

  marks = [u8(1), 1, 2, 1, 1]
  expect estimate_motion_of_kind(fixes, 3600, marks, each(2, -1, 257)) fails :bad_kind
  expect estimate_motion_of_kind(fixes, 3601, marks, 1) fails :wrong_gap_mark(2)
  expect estimate_motion_of_kind(fixes, -1, marks, 1) fails :negative_gap
  expect estimate_motion_of_kind(fixes.reversed(), 3600, marks, 1) fails :out_of_order(1)
}

test "a kind's grid omits the other kind's time, and a changed mark is obeyed" {
  (kind, used, other) = each((1, 10_800, 3600), (0, 3600, 10_800))
  grid = Grid { west: -1e5, north: 1e5, cell_size: 205_000.0, columns: 1, rows: 1, impassable: [0] }
  var cells = [-1]
  ledger =
    fill_time_grid_of_kind(broken_journey(), 3600, [0, 1, 2, 1, 1], kind, 1.0, grid, edit cells)
  expect cells == [used * 1_000_000]
  expect ledger == Ledger {
    record_seconds: 18_001,
    used_seconds: used,
    omitted_seconds: 3601 + other,
    gap_seconds: 3601,
    off_grid_seconds: 0,
    blocked_seconds: 0,
    other_kind_seconds: other,
  }
}

// A lake and some land, among the fixes of `random_record`.
const lakeside = Grid {
  west: 520_000.0,
  north: 4_830_240.0,
  cell_size: 80.0,
  columns: 3,
  rows: 3,
  impassable: [0, 0, 0, 0, 1, 1, 0, 1, 1],
}

test "a kind's grid is that of a record with gaps in place of the other kind" (seed: u32) {
  set_time_limit(120s)
  var rng = random.new(seed), cells = [-1; 9], expected = [-1; 9]
  fixes = random_record(edit rng, rng.below(8))
  marks = random_marks(edit rng, fixes)
  (kind, variance) = (rng.below(2), [0.0, 0.3, 30.0][rng.below(3)])
  ledger = fill_time_grid_of_kind(fixes, 7200, marks, kind, variance, lakeside, edit cells)
  alone = fill_time_grid(with_only(kind, fixes, marks), 7200, variance, lakeside, edit expected)
  expect cells == expected

  var seconds = [0; 3]
  for at, mark in marks { seconds[mark] += fixes[at + 1].time - fixes[at].time }
  expect ledger == Ledger {
    ..alone,
    record_seconds: seconds.sum(),
    omitted_seconds: seconds.sum() - alone.used_seconds,
    gap_seconds: seconds[2],
    other_kind_seconds: seconds[1 - kind],
  }
}

test "when no step is travelling, staying is the whole record" (seed: u32) {
  set_time_limit(120s)
  var rng = random.new(seed), cells = [-1; 9], expected = [-1; 9]
  fixes = random_record(edit rng, rng.between(3, 8))
  marks = marked_steps(fixes, 1e9, 0, 7200).0
  motion = estimate_motion(fixes, 7200)
  expect estimate_motion_of_kind(fixes, 7200, marks, 0) == motion
  expect fill_time_grid_of_kind(fixes, 7200, marks, 0, motion.variance, lakeside, edit cells)
    == fill_time_grid(fixes, 7200, motion.variance, lakeside, edit expected)
  expect cells == expected
  _ = fill_time_grid_of_kind(fixes, 7200, marks, 1, motion.variance, lakeside, edit cells)
  expect cells == [0; 9]
}

test "a kind's grid is left alone if its marks are wrong" {
  (marks, expected) = bad_marks[each(0..bad_marks.size)]
  var cells = [-1; 3]
  expect fill_time_grid_of_kind(
    broken_journey(),
    3600,
    marks,
    each(0, 1),
    1.0,
    strip,
    edit cells,
  ) fails problem and problem == expected
  expect cells == [-1; 3]
}

// Fills the strip for `broken_journey`, with arguments that are good unless they're given.
fn fill_strip(
  edit cells: [Int],
  max_gap: Int = 3600,
  kind: Int = 1,
  variance: F64 = 1.0,
  rows: Int = 1,
) -> Ledger {
  grid = Grid { ..strip, rows }
  fill_time_grid_of_kind(
    broken_journey(),
    max_gap,
    [1, 1, 2, 1, 1],
    kind,
    variance,
    grid,
    edit cells,
  )
}

test "a kind's grid is left alone if any other input is wrong" {
  var cells = [-1; 3]
  expect fill_strip(edit cells, kind: each(2, -1, 257)) fails :bad_kind
  expect fill_strip(edit cells, max_gap: 3599) fails :wrong_gap_mark(0)
  expect fill_strip(edit cells, max_gap: -1) fails :negative_gap
  expect fill_strip(edit cells, variance: F64.nan()) fails :bad_variance
  expect fill_strip(edit cells, rows: 0) fails :bad_grid
  expect fill_strip(edit cells[..2]) fails :wrong_size
  fixes = [strip_fix(9, 50.0), strip_fix(0, 50.0)]
  expect fill_time_grid_of_kind(fixes, 9, [0], 0, 1.0, strip, edit cells) fails :out_of_order(1)
  expect cells == [-1; 3]
}

// The limits in these sentences are README.md's.
test describe {
  :bad_time(3)       => "the time of fix 3 isn't within 1e12 seconds of 0"
  :bad_position(4)   => "the position of fix 4 isn't within 1e9 metres of 0 on each axis"
  :bad_accuracy(5)   => "the accuracy of fix 5 isn't from 0.001 to 1e9 metres"
  :out_of_order(6)   => "fix 6 isn't later than the one before it"
  :negative_gap      => "the allowed gap is negative"
  :too_few_fixes     => "no fix has a neighbour on each side within the allowed gap"
  :bad_variance      => "the motion variance isn't from 0 to 1e20 square metres per second"
  :bad_grid          => "the grid has no cells, or its corner or cell size is out of range"
  :wrong_size        => "an array doesn't have one item for each cell"
  :bad_time_grid     => "the time-spent grid has a negative cell, or a total beyond 64 bits"
  :bad_percent       => "a percentage isn't from 1 to 100"
  :core_too_large    => "the core's percentage is above the outer range's"
  :bad_distance      => "the distance for a wild fix isn't from 1 to 1e10 metres"
  :wrong_mark_count  => "the array of marks doesn't have one item for each fix"
  :bad_pace          => "the pace isn't from 1 to 1e9 metres an hour"
  :negative_margin   => "the margin is negative"
  :wrong_step_count  => "the array of marks doesn't have one item for each step"
  :bad_mark(7)       => "the mark of step 7 isn't 0, 1 or 2"
  :wrong_gap_mark(8) => "the mark of step 8 disagrees with the allowed gap about whether it's a gap"
  :bad_kind          => "the kind isn't 0 for staying or 1 for travelling"
  :too_few_of_kind   => "no fix has a step of that kind on each side"
}
