// Turns a record into a time-spent grid, and accounts for every second of it.

import ./bridge { Bridge }
import ./canvas { Canvas }
import ./grid { Grid }
import ./shares { share_out }
import ./steps { Tally }
import ./sweep { paint_bridge }
import ./track { Fix }
import ./units { max_time }

// The time-spent grid counts whole microseconds, so that its sums are exact.
export const microseconds_per_second = 1_000_000

// What became of a record's time.
pub data Ledger {
  // From the first fix to the last. It's the sum of the used and the omitted seconds.
  record_seconds: Int,
  // The time that's in the grid.
  used_seconds: Int,
  // The time that isn't. It's the sum of the four sorts below.
  omitted_seconds: Int,
  // Between fixes that were too far apart to bridge.
  gap_seconds: Int,
  // Spent beyond the edge of the grid.
  off_grid_seconds: Int,
  // When every place that the animal could have been was impassable.
  blocked_seconds: Int,
  // In steps of the kind that wasn't asked for. It's 0 when the whole record is mapped.
  other_kind_seconds: Int = 0,
}

pub spec fn Ledger.adds_up(self, fixes: [Fix]) -> Bool {
  @record_seconds == track.length(fixes)
    and @used_seconds + @omitted_seconds == @record_seconds
    and @omitted_seconds
      == @gap_seconds + @off_grid_seconds + @blocked_seconds + @other_kind_seconds
    and @used_seconds >= 0
    and @off_grid_seconds >= 0
    and @blocked_seconds >= 0
}

pub spec fn Ledger.accounts_for(self, fixes: [Fix], max_gap: Int) -> Bool {
  @adds_up(fixes)
    and @gap_seconds == track.time_in_gaps(fixes, max_gap)
    and @other_kind_seconds == 0
}

// Just the time of the kind's own steps was spread, and the rest is omitted as what it's marked.
pub spec fn Ledger.follows(self, fixes: [Fix], marks: [u8], kind: Int) -> Bool {
  @used_seconds + @off_grid_seconds + @blocked_seconds == steps.time_marked(fixes, marks, kind)
    and @other_kind_seconds == steps.time_marked(fixes, marks, steps.other_kind(kind))
    and @gap_seconds == steps.time_marked(fixes, marks, steps.gap)
}

// The cells hold `seconds` between them, and none of it is on impassable ground. The million is
// spelled out, so that the claims would notice if `microseconds_per_second` moved.
pub spec fn holds_exactly(microseconds: [Int], seconds: Int, impassable: [u8]) -> Bool {
  microseconds.size == impassable.size
    and microseconds.sum() == seconds * 1_000_000
    and every at in 0..microseconds.size {
      microseconds[at] >= 0 and if impassable[at] != 0 { microseconds[at] == 0 }
    }
}

// Bridges just the steps that are marked as the kind.
pub fn fill(
  fixes: [Fix],
  marks: [u8],
  kind: Int,
  motion_variance: F64,
  grid: Grid,
  edit microseconds: [Int],
) -> Ledger {
  proved require track.is_valid(fixes), grid.is_valid(), microseconds.size == grid.impassable.size
  proved require steps.are_marks(fixes, marks), steps.is_kind(kind)
  claim paint_bridge.calls.size == marks.count(mark => mark == kind)
  claim result.adds_up(fixes) and result.follows(fixes, marks, kind)
  claim holds_exactly(microseconds, result.used_seconds, grid.impassable)

  var canvas = Canvas.new(grid)
  for at, mark in marks {
    invariant paint_bridge.calls.size == marks[..at].count(each => each == kind)

    if mark == kind {
      paint_bridge(edit canvas, Bridge { from: fixes[at], to: fixes[at + 1] }, motion_variance)
    }
  }

  Tally { staying_seconds, travelling_seconds, gap_seconds, .. } = steps.tally(fixes, marks)
  (bridged_seconds, other_kind_seconds) = if kind == steps.staying {
    (staying_seconds, travelling_seconds)
  } else {
    (travelling_seconds, staying_seconds)
  }

  [used_seconds, off_grid_seconds, blocked_seconds] =
    settle(canvas, bridged_seconds, edit microseconds)
  Ledger {
    record_seconds: if fixes.is_empty() { 0 } else { fixes[fixes.size - 1].time - fixes[0].time },
    used_seconds,
    omitted_seconds: gap_seconds + off_grid_seconds + blocked_seconds + other_kind_seconds,
    gap_seconds,
    off_grid_seconds,
    blocked_seconds,
    other_kind_seconds,
  }
}

// Rounds the canvas to whole numbers that add up exactly. Fills in the cells, and returns the used,
// off-grid and blocked seconds.
fn settle(canvas: Canvas, bridged_seconds: Int, edit microseconds: [Int]) -> [Int; 3] {
  require 0 <= bridged_seconds <= 2 * max_time
  proved require microseconds.size == canvas.grid.impassable.size
  claim 0 <= result[0] and 0 <= result[1] <= bridged_seconds and 0 <= result[2] <= bridged_seconds
  claim result[0] + result[1] + result[2] == bridged_seconds
  claim holds_exactly(microseconds, result[0], canvas.grid.impassable)

  if bridged_seconds == 0 {
    microseconds.fill(0)
    return [0, 0, 0]
  }

  var on_grid = 0
  for at, edit cell in microseconds {
    invariant on_grid == microseconds[..at].sum()

    cell = weight_of(canvas.seconds_in(at), bridged_seconds)
    on_grid = on_grid.checked_add(cell) else miscounted()
  }

  off_grid = weight_of(canvas.off_grid_seconds, bridged_seconds)
  blocked = weight_of(canvas.blocked_seconds, bridged_seconds)

  // Sharing out would hide time that painting had lost or made up, so that's checked first.
  expected = whole_weight - off_grid - blocked
  if not expected - tolerance <= on_grid <= expected + tolerance { miscounted() }

  var seconds = [on_grid, off_grid, blocked]
  share_out(bridged_seconds, edit seconds)
  share_out(seconds[0] * microseconds_per_second, edit microseconds)
  seconds
}

// The weight of all the bridged time.
const whole_weight = 1 << 60
const tolerance = whole_weight / 1_000_000

fn weight_of(seconds: F64, bridged_seconds: Int) -> Int {
  claim 0 <= result <= 2 * whole_weight
  claim if seconds == 0.0 { result == 0 }

  (seconds / F64(bridged_seconds) * F64(whole_weight)).to_int(0, 2 * whole_weight) else miscounted()
}

fn miscounted() -> never { panic("the painted time should add up to the bridged time") }
