// Paints a whole bridge, by cutting its time into slices in which the spot hardly changes, and
// painting each as one spot. A fixed time step would leave a fast animal's path as a row of dots,
// or waste its work on a slow one.

import ./bell { Bell }
import ./bridge { Bridge }
import ./canvas { Canvas, Spot, spot_on }
import ./grid { Grid }

// Within a slice, a bell may move by this much of its deviation, and widen by this factor.
const max_drift = 0.25
const max_widening = 1.1

// A slice is a whole number of ticks, and a bridge has this many. In four hours, each is 13
// microseconds.
const ticks = 1 << 30

type Span { start: Int, end: Int } where 0 <= start < end <= ticks

pub fn paint_bridge(edit canvas: Canvas, bridge: Bridge, motion_variance: F64) {
  claim identical(canvas.grid, old canvas.grid)

  grid = canvas.grid
  var pending: List<Span> = [Span { start: 0, end: ticks }]
  while pending.pop() is some(slice) {
    decreases pending.sum(each => 2 * (each.end - each.start) - 1)

    (start, end) = (F64(slice.start) / F64(ticks), F64(slice.end) / F64(ticks))
    first = spot_at(grid, bridge, motion_variance, start)
    spot = spot_at(grid, bridge, motion_variance, (start + end) / 2.0)
    last = spot_at(grid, bridge, motion_variance, end)
    is_thin_enough = slice.end - slice.start == 1
      or is_steady(first.across, spot.across, last.across, grid.columns)
        and is_steady(first.down, spot.down, last.down, grid.rows)

    if not is_thin_enough {
      middle = (slice.start + slice.end) / 2
      pending.push(Span { ..slice, start: middle })
      pending.push(Span { ..slice, end: middle })
      continue
    }

    seconds = (end - start) * F64(bridge.seconds())
    footprint = canvas.footprint(combine(first, spot, last, averaged))
    is_blocked_throughout = footprint.passable == 0.0
      and canvas.footprint(combine(first, spot, last, envelope)).passable == 0.0
    pieces = if is_blocked_throughout { 1 } else { piece_count(slice, footprint.passable) }
    if pieces == 1 {
      canvas.paint(footprint, seconds)
      continue
    }

    for piece in 0..pieces {
      fraction = start + (end - start) * (F64(piece) + 0.5) / F64(pieces)
      part = canvas.footprint(spot_at(grid, bridge, motion_variance, fraction))
      canvas.paint(part, seconds / F64(pieces))
    }
  }
}

// How finely to paint a slice, given how much of its spot is passable. The passable part gets all
// of the time, and the smaller it is, the faster it changes. A faint edge even vanishes at once,
// when the last shore is out of reach.
fn piece_count(slice: Span, passable: F64) -> Int {
  if passable >= 0.9 { return 1 }
  (at_least, per_bridge) = if passable >= 0.005 { (1, 16) } else { (8, 2048) }
  max(at_least, (slice.end - slice.start) * per_bridge / ticks)
}

fn spot_at(grid: Grid, bridge: Bridge, motion_variance: F64, fraction: F64) -> Spot {
  (x, y) = bridge.center(fraction)
  variance = bridge.wandering(fraction) * motion_variance + bridge.fix_error(fraction)
  spot_on(grid, x, y, variance.sqrt())
}

// Makes one spot from those at a slice's start, middle and end, an axis at a time.
fn combine(first: Spot, middle: Spot, last: Spot, rule: fn(Bell, Bell, Bell) -> Bell) -> Spot {
  Spot {
    across: rule(first.across, middle.across, last.across),
    down: rule(first.down, middle.down, last.down),
  }
}

// The bell at a slice's middle, but with the slice's mean variance. The middle's own would spread a
// resting animal too widely, as its whole bridge may be one slice that's widest there. The variance
// is quadratic in time, so Simpson's rule is exact.
fn averaged(first: Bell, middle: Bell, last: Bell) -> Bell {
  variance =
    (first.deviation.powi(2) + 4.0 * middle.deviation.powi(2) + last.deviation.powi(2)) / 6.0
  Bell { mean: middle.mean, deviation: variance.sqrt() }
}

// A bell that reaches wherever any of a slice's bells does. Between these three, a quadratic
// variance can't widen one by as much as `max_widening`.
fn envelope(first: Bell, middle: Bell, last: Bell) -> Bell {
  deviation = max(first.deviation, max(middle.deviation, last.deviation)) * max_widening
  Bell.between(
    Bell { mean: min(first.mean, last.mean), deviation }.low(),
    Bell { mean: max(first.mean, last.mean), deviation }.high(),
  )
}

// Whether one bell can stand for all of a slice.
fn is_steady(first: Bell, middle: Bell, last: Bell, cell_count: Int) -> Bool {
  require cell_count >= 0

  narrowest = min(first.deviation, min(middle.deviation, last.deviation))
  widest = max(first.deviation, max(middle.deviation, last.deviation))
  if (last.mean - first.mean).abs() <= max_drift * narrowest
      and widest <= max_widening * narrowest {
    return true
  }

  // However the bell changes, that makes no difference while it stays in one cell, or off one end
  // of the grid. So the work depends on the cells that a bridge crosses, and not on how long it is.
  whole = envelope(first, middle, last)
  whole.low().floor().to_int_clamped(-1, cell_count)
    == whole.high().floor().to_int_clamped(-1, cell_count)
}
