// Turns a record into a time-spent grid, and accounts for every second of it.

import ./bridge { Bridge }
import ./canvas { Canvas }
import ./grid { Grid }
import ./shares { share_out }
import ./sweep { paint_bridge }
import ./track { Fix, may_bridge }

// The time-spent grid counts whole microseconds, so that its sums are exact.
export const microseconds_per_second = 1_000_000

// What became of a record's time.
pub data Ledger {
  // From the first fix to the last. It's the sum of the used and the omitted seconds.
  record_seconds: Int,
  // The time that's in the grid.
  used_seconds: Int,
  // The time that isn't. It's the sum of the three kinds below.
  omitted_seconds: Int,
  // Between fixes that were too far apart to bridge.
  gap_seconds: Int,
  // Spent beyond the edge of the grid.
  off_grid_seconds: Int,
  // When every place that the animal could have been was impassable.
  blocked_seconds: Int,
}

pub spec fn Ledger.accounts_for(self, fixes: [Fix], max_gap: Int) -> Bool {
  @record_seconds == track.length(fixes)
    and @used_seconds + @omitted_seconds == @record_seconds
    and @omitted_seconds == @gap_seconds + @off_grid_seconds + @blocked_seconds
    and @gap_seconds == track.time_in_gaps(fixes, max_gap)
    and @used_seconds >= 0
    and @off_grid_seconds >= 0
    and @blocked_seconds >= 0
}

// The cells hold `seconds` between them, and none of it is on impassable ground.
pub spec fn holds_exactly(microseconds: [Int], seconds: Int, impassable: [u8]) -> Bool {
  microseconds.size == impassable.size
    and microseconds.sum() == seconds * 1_000_000
    and every at in 0..microseconds.size {
      microseconds[at] >= 0 and if impassable[at] != 0 { microseconds[at] == 0 }
    }
}

pub fn fill(
  fixes: [Fix],
  max_gap: Int,
  motion_variance: F64,
  grid: Grid,
  edit microseconds: [Int],
) -> Ledger {
  proved require track.is_valid(fixes), grid.is_valid(), microseconds.size == grid.impassable.size
  claim before paint_bridge(_, painted, _) { painted.to.time - painted.from.time <= max_gap }
  claim result.accounts_for(fixes, max_gap)
  claim holds_exactly(microseconds, result.used_seconds, grid.impassable)

  var canvas = Canvas.new(grid), bridged_seconds = 0, gap_seconds = 0
  for at in 1..fixes.size {
    invariant identical(canvas.grid, grid)
    invariant if at <= fixes.size {
      bridged_seconds + gap_seconds == track.length(fixes[..at])
        and gap_seconds == track.time_in_gaps(fixes[..at], max_gap)
    }

    bridge = Bridge { from: fixes[at - 1], to: fixes[at] }
    if may_bridge(bridge.from, bridge.to, max_gap) {
      paint_bridge(edit canvas, bridge, motion_variance)
      bridged_seconds += bridge.seconds()
    } else {
      gap_seconds += bridge.seconds()
    }
  }

  [used_seconds, off_grid_seconds, blocked_seconds] =
    settle(canvas, bridged_seconds, edit microseconds)
  Ledger {
    record_seconds: if fixes.is_empty() { 0 } else { fixes[fixes.size - 1].time - fixes[0].time },
    used_seconds,
    omitted_seconds: gap_seconds + off_grid_seconds + blocked_seconds,
    gap_seconds,
    off_grid_seconds,
    blocked_seconds,
  }
}

// Rounds the canvas to whole numbers that add up exactly. Fills in the cells, and returns the used,
// off-grid and blocked seconds.
fn settle(canvas: Canvas, bridged_seconds: Int, edit microseconds: [Int]) -> [Int; 3] {
  proved require bridged_seconds >= 0, microseconds.size == canvas.grid.impassable.size
  claim result[0] >= 0 and result[1] >= 0 and result[2] >= 0
  claim result[0] + result[1] + result[2] == bridged_seconds
  claim holds_exactly(microseconds, result[0], canvas.grid.impassable)

  if bridged_seconds == 0 {
    microseconds.fill(0)
    return [0, 0, 0]
  }

  for at, edit cell in microseconds { cell = weight_of(canvas.seconds_in(at), bridged_seconds) }
  var seconds = [
    microseconds.sum(),
    weight_of(canvas.off_grid_seconds, bridged_seconds),
    weight_of(canvas.blocked_seconds, bridged_seconds),
  ]

  // Sharing out would hide time that painting had lost or made up, so that's checked first.
  if (seconds.sum() - whole_weight).abs() > whole_weight / 1_000_000 {
    panic("the painted time is the bridged time, apart from rounding")
  }

  share_out(bridged_seconds, edit seconds)
  share_out(seconds[0] * microseconds_per_second, edit microseconds)
  seconds
}

// The weight of all the bridged time.
const whole_weight = 1 << 60

fn weight_of(seconds: F64, bridged_seconds: Int) -> Int {
  claim result >= 0
  claim if seconds == 0.0 { result == 0 }

  (seconds / F64(bridged_seconds) * F64(whole_weight)).to_int(0, 2 * whole_weight)
    else panic("no place has negative time, or more than was bridged")
}
