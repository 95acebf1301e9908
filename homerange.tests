// The limits on input, the calls that map one kind of step, and the refusals' sentences. Each other
// subject is tested beside its module, in src/.

import random
import ./src/fixtures {
  broken_journey, hourly, just_beyond, just_short_of, marked_steps, random_record, strip, strip_fix,
}

// A lake and some land, among the fixes of `random_record`.
const lakeside = Grid {
  west: 520_000.0,
  north: 4_830_240.0,
  cell_size: 80.0,
  columns: 3,
  rows: 3,
  impassable: [0, 0, 0, 0, 1, 1, 0, 1, 1],
}

// Marks that are refused for `broken_journey`, and why.
const bad_marks: List<(List<u8>, Problem)> = [
  ([1, 1, 1, 1, 1], :wrong_gap_mark(2)),
  ([1, 1, 0, 1, 1], :wrong_gap_mark(2)),
  ([1, 2, 2, 1, 1], :wrong_gap_mark(1)),
  ([3, 1, 2, 1, 1], :bad_mark(0)),
  ([1, 2, 2, 255, 1], :wrong_gap_mark(1)),
  ([1, 1, 255, 2, 1], :bad_mark(2)),
  ([1, 1, 2, 1, 1, 1], :wrong_step_count),
  ([1, 1, 2, 1], :wrong_step_count),
]

// Marks a record with an allowed gap of 7200, and gives each other step a kind at random.
fn random_marks(edit rng: random.Rng, fixes: [Fix]) -> List<u8> {
  var marks = marked_steps(fixes, 1.0, 0, 7200).0
  for edit mark in marks {
    if mark != 2 { mark = u8(rng.below(2)) }
  }

  marks
}

// The record with each step of the other kind stretched into a gap, for an allowed gap of 7200.
fn with_only(kind: Int, fixes: [Fix], marks: [u8]) -> List<Fix> {
  var stretched = copy fixes
  for at, mark in marks {
    if mark == kind { continue }
    for edit later in stretched[at + 1..] { later.time += 7200 }
  }

  stretched
}

// Fills the strip for `broken_journey`, with arguments that are good unless they're given.
fn fill_strip(
  edit cells: [Int],
  max_gap: Int = 3600,
  kind: Int = 1,
  variance: F64 = 1.0,
  rows: Int = 1,
) -> Ledger {
  grid = Grid { ..strip, rows }
  fill_time_grid_of_kind(
    broken_journey(),
    max_gap,
    [1, 1, 2, 1, 1],
    kind,
    variance,
    grid,
    edit cells,
  )
}

test "a fix is accepted at each of README.md's limits, and refused just past it" {
  sign = each(-1, 1)
  (time, metres) = (sign * 1_000_000_000_000, F64(sign) * 1e9)
  extreme = Fix { time, x: metres, y: metres, accuracy: each(0.001, 1e9) }
  expect check_fixes([extreme]) succeeds
  expect check_fixes([Fix { ..extreme, time: time + sign }]) fails :bad_time(0)
  expect check_fixes([Fix { ..extreme, x: just_beyond(metres) }]) fails :bad_position(0)
  expect check_fixes([Fix { ..extreme, y: just_beyond(metres) }]) fails :bad_position(0)
  for accuracy in [just_short_of(0.001), just_beyond(1e9)] {
    expect check_fixes([Fix { ..extreme, accuracy }]) fails :bad_accuracy(0)
  }
}

test "a grid and a variance are accepted at each limit, and refused just past it" {
  metres = each(-1e9, 1e9)
  extreme = Grid { ..strip, west: metres, north: metres, cell_size: each(0.001, 1e9) }
  fixes = [strip_fix(0, 50.0), strip_fix(9, 50.0)]
  var cells = [0; 3]
  expect fill_time_grid(fixes, 9, each(0.0, 1e20), extreme, edit cells) succeeds
  for variance in [-1e-300, just_beyond(1e20)] {
    expect fill_time_grid(fixes, 9, variance, extreme, edit cells) fails :bad_variance
  }

  for grid in [
    Grid { ..extreme, west: just_beyond(metres) },
    Grid { ..extreme, north: just_beyond(metres) },
    Grid { ..extreme, cell_size: just_short_of(0.001) },
    Grid { ..extreme, cell_size: just_beyond(1e9) },
  ] {
    expect fill_time_grid(fixes, 9, 1.0, grid, edit cells) fails :bad_grid
  }
}

test "the wildest record that's allowed has an estimate that the time grid accepts" {
  corner = Fix { time: 0, x: -1e9, y: -1e9, accuracy: 0.001 }
  fixes = [corner, Fix { ..corner, time: 1, x: 1e9, y: 1e9 }, Fix { ..corner, time: 2 }]
  variance = estimate_motion(fixes, 1).variance
  expect (variance / 8e18).is_near(1.0, 1e-9)
  var cells = [0; 3]
  expect fill_time_grid(fixes, 1, variance, strip, edit cells).off_grid_seconds == 2
}

test "records at the ends of every range are accounted for" (seed: u32) {
  set_time_limit(120s)
  var rng = random.new(seed), fixes = List<Fix>()
  places = [-1e9, -1.0, 0.0, 0.001, 0.0025, 60.0, 1e9]
  lengths = [0.001, 1.0, 30.0, 1e9]
  for time in [-1_000_000_000_000, -1, 0, 1, 3600, 1_000_000_000_000] {
    (x, y) = (places[rng.below(7)], places[rng.below(7)])
    if rng.chance(0.7) {
      fixes.push(Fix { time, x, y, accuracy: lengths[rng.below(4)] })
    }
  }

  impassable = List.filled_by(9, _ => u8(rng.below(2)))
  (west, north) = (places[rng.below(7)], places[rng.below(7)])
  grid = Grid { west, north, cell_size: lengths[rng.below(4)], columns: 3, rows: 3, impassable }
  max_gap = [1, 3600, Int.max_value()][rng.below(3)]
  estimate = estimate_motion(fixes, max_gap).variance catch :too_few_fixes { 1.0 }

  var cells = [0; 9]
  ledger = fill_time_grid(fixes, max_gap, [0.0, estimate, 1e20][rng.below(3)], grid, edit cells)
  expect ledger.used_seconds + ledger.omitted_seconds == ledger.record_seconds
  expect cells.sum() == ledger.used_seconds * 1_000_000
  for at, cell in cells { expect cell >= 0 and (impassable[at] == 0 or cell == 0) }
}

test "each kind has its own variance, and a changed mark is obeyed" {
  fixes = hourly([(0, 0), (0, 90), (0, 0), (1000, 300), (2000, 0)])
  marks = marked_steps(fixes, 500.0, 0).0
  expect marks == [0, 0, 1, 1]
  staying = estimate_motion_of_kind(fixes, 3600, marks, 0)
  expect staying.variance.is_near(2.17, 0.005) and staying.withheld_fixes == 1
  travelling = estimate_motion_of_kind(fixes, 3600, marks, 1)
  expect travelling.variance.is_near(24.92, 0.005) and travelling.withheld_fixes == 1

  changed = estimate_motion_of_kind(fixes, 3600, [0, 0, 0, 1], 0)
  expect changed.variance.is_near(41.05, 0.005) and changed.withheld_fixes == 2
  expect estimate_motion_of_kind(fixes, 3600, [0, 0, 0, 1], 1) fails :too_few_of_kind
}

test "a kind's estimate is that of a record with gaps in place of the other kind" (seed: u32) {
  var rng = random.new(seed)
  fixes = random_record(edit rng, rng.below(20))
  marks = random_marks(edit rng, fixes)
  for kind in [0, 1] {
    expected = estimate_motion(with_only(kind, fixes, marks), 7200) catch :too_few_fixes {
      expect estimate_motion_of_kind(fixes, 7200, marks, kind) fails :too_few_of_kind
      continue
    }

    expect estimate_motion_of_kind(fixes, 7200, marks, kind) == expected
  }
}

test "a kind's estimate is refused if its marks or its kind are wrong" {
  fixes = broken_journey()
  (bad, expected) = bad_marks[each(0..bad_marks.size)]
  expect estimate_motion_of_kind(fixes, 3600, bad, each(0, 1)) fails problem and problem == expected

  marks = [u8(1), 1, 2, 1, 1]
  expect estimate_motion_of_kind(fixes, 3600, marks, each(2, -1, 257)) fails :bad_kind
  expect estimate_motion_of_kind(fixes, 3601, marks, 1) fails :wrong_gap_mark(2)
  expect estimate_motion_of_kind(fixes, -1, marks, 1) fails :negative_gap
  expect estimate_motion_of_kind(fixes.reversed(), 3600, marks, 1) fails :out_of_order(1)
}

test "a kind's grid omits the other kind's time, and a changed mark is obeyed" {
  (kind, used, other) = each((1, 10_800, 3600), (0, 3600, 10_800))
  grid = Grid { west: -1e5, north: 1e5, cell_size: 205_000.0, columns: 1, rows: 1, impassable: [0] }
  var cells = [-1]
  ledger =
    fill_time_grid_of_kind(broken_journey(), 3600, [0, 1, 2, 1, 1], kind, 1.0, grid, edit cells)
  expect cells == [used * 1_000_000]
  expect ledger == Ledger {
    record_seconds: 18_001,
    used_seconds: used,
    omitted_seconds: 3601 + other,
    gap_seconds: 3601,
    off_grid_seconds: 0,
    blocked_seconds: 0,
    other_kind_seconds: other,
  }
}

test "a kind's grid is that of a record with gaps in place of the other kind" (seed: u32) {
  set_time_limit(120s)
  var rng = random.new(seed), cells = [-1; 9], expected = [-1; 9]
  fixes = random_record(edit rng, rng.below(8))
  marks = random_marks(edit rng, fixes)
  (kind, variance) = (rng.below(2), [0.0, 0.3, 30.0][rng.below(3)])
  ledger = fill_time_grid_of_kind(fixes, 7200, marks, kind, variance, lakeside, edit cells)
  alone = fill_time_grid(with_only(kind, fixes, marks), 7200, variance, lakeside, edit expected)
  expect cells == expected

  var seconds = [0; 3]
  for at, mark in marks { seconds[mark] += fixes[at + 1].time - fixes[at].time }
  expect ledger == Ledger {
    ..alone,
    record_seconds: seconds.sum(),
    omitted_seconds: seconds.sum() - alone.used_seconds,
    gap_seconds: seconds[2],
    other_kind_seconds: seconds[1 - kind],
  }
}

test "a kind's grid is left alone if its marks are wrong" {
  (marks, expected) = bad_marks[each(0..bad_marks.size)]
  var cells = [-1; 3]
  expect fill_time_grid_of_kind(
    broken_journey(),
    3600,
    marks,
    each(0, 1),
    1.0,
    strip,
    edit cells,
  ) fails problem and problem == expected
  expect cells == [-1; 3]
}

test "a kind's grid is left alone if any other input is wrong" {
  var cells = [-1; 3]
  expect fill_strip(edit cells, kind: each(2, -1, 257)) fails :bad_kind
  expect fill_strip(edit cells, max_gap: 3599) fails :wrong_gap_mark(0)
  expect fill_strip(edit cells, max_gap: -1) fails :negative_gap
  expect fill_strip(edit cells, variance: F64.nan()) fails :bad_variance
  expect fill_strip(edit cells, rows: 0) fails :bad_grid
  expect fill_strip(edit cells[..2]) fails :wrong_size
  fixes = [strip_fix(9, 50.0), strip_fix(0, 50.0)]
  expect fill_time_grid_of_kind(fixes, 9, [0], 0, 1.0, strip, edit cells) fails :out_of_order(1)
  expect cells == [-1; 3]
}

test "when no step is travelling, staying is the whole record" (seed: u32) {
  set_time_limit(120s)
  var rng = random.new(seed), cells = [-1; 9], expected = [-1; 9]
  fixes = random_record(edit rng, rng.between(3, 8))
  marks = marked_steps(fixes, 1e9, 0, 7200).0
  motion = estimate_motion(fixes, 7200)
  expect estimate_motion_of_kind(fixes, 7200, marks, 0) == motion
  expect fill_time_grid_of_kind(fixes, 7200, marks, 0, motion.variance, lakeside, edit cells)
    == fill_time_grid(fixes, 7200, motion.variance, lakeside, edit expected)
  expect cells == expected
  _ = fill_time_grid_of_kind(fixes, 7200, marks, 1, motion.variance, lakeside, edit cells)
  expect cells == [0; 9]
}

// The limits in these sentences are README.md's.
test describe {
  :bad_time(3)       => "the time of fix 3 isn't within 1e12 seconds of 0"
  :bad_position(4)   => "the position of fix 4 isn't within 1e9 metres of 0 on each axis"
  :bad_accuracy(5)   => "the accuracy of fix 5 isn't from 0.001 to 1e9 metres"
  :out_of_order(6)   => "fix 6 isn't later than the one before it"
  :negative_gap      => "the allowed gap is negative"
  :too_few_fixes     => "no fix has a neighbour on each side within the allowed gap"
  :bad_variance      => "the motion variance isn't from 0 to 1e20 square metres per second"
  :bad_grid          => "the grid has no cells, or its corner or cell size is out of range"
  :wrong_size        => "an array doesn't have one item for each cell"
  :bad_time_grid     => "the time-spent grid has a negative cell, or a total beyond 64 bits"
  :bad_percent       => "a percentage isn't from 1 to 100"
  :core_too_large    => "the core's percentage is above the outer range's"
  :bad_distance      => "the distance for a wild fix isn't from 1 to 1e10 metres"
  :wrong_mark_count  => "the array of marks doesn't have one item for each fix"
  :bad_pace          => "the pace isn't from 1 to 1e9 metres an hour"
  :negative_margin   => "the margin is negative"
  :wrong_step_count  => "the array of marks doesn't have one item for each step"
  :bad_mark(7)       => "the mark of step 7 isn't 0, 1 or 2"
  :wrong_gap_mark(8) => "the mark of step 8 disagrees with the allowed gap about whether it's a gap"
  :bad_kind          => "the kind isn't 0 for staying or 1 for travelling"
  :too_few_of_kind   => "no fix has a step of that kind on each side"
}
