// Estimates how erratically an animal moves. Each fix in turn is withheld and predicted from its
// two neighbours, and the estimate is the motion variance that makes the misses most likely.

import math
import ./bridge { Bridge }
import ./steps
import ./track { Fix }
import ./units { is_motion_variance }

pub data Motion {
  // The Brownian motion variance along each axis, in square metres per second.
  variance: F64,
  // How many fixes the estimate rests on.
  withheld_fixes: Int,
}

// The prediction of one withheld fix. Under a motion variance v, the model expects a squared miss
// of `wandering * v + fix_error` along each axis.
type Prediction { squared_miss: F64, wandering: F64, fix_error: F64 }

// Two positions are at most 2e9 metres apart on each axis, and a withheld fix is at least a second
// from each neighbour. These bounds follow from that, with room for rounding.
spec fn Prediction.is_bounded(self) -> Bool {
  0.0 <= @squared_miss <= 5e18 and 0.2 <= @wandering <= 1e13 and 5e-7 <= @fix_error <= 1e19
}

// Fix `at` has a neighbour on each side, with no long gap in between.
pub spec fn may_withhold(fixes: [Fix], at: Int, max_gap: Int) -> Bool {
  1 <= at < fixes.size - 1
    and fixes[at].time - fixes[at - 1].time <= max_gap
    and fixes[at + 1].time - fixes[at].time <= max_gap
}

pub spec fn withheld_before(fixes: [Fix], end: Int, max_gap: Int) -> Int {
  range_list(0, end).count(at => may_withhold(fixes, at, max_gap))
}

pub spec fn withheld_count(fixes: [Fix], max_gap: Int) -> Int {
  withheld_before(fixes, fixes.size, max_gap)
}

// Both of the steps that meet at fix `at` are of the kind.
pub spec fn is_inside(marks: [u8], kind: Int, at: Int) -> Bool {
  1 <= at < marks.size and marks[at - 1] == kind and marks[at] == kind
}

pub spec fn inside_before(marks: [u8], kind: Int, end: Int) -> Int {
  range_list(0, end).count(at => is_inside(marks, kind, at))
}

pub spec fn inside_count(marks: [u8], kind: Int) -> Int { inside_before(marks, kind, marks.size) }

// Withholds the fixes whose two steps are both of the kind, and gives none if there aren't any.
pub fn estimate(fixes: [Fix], marks: [u8], kind: Int) -> Motion? {
  proved require track.is_valid(fixes), marks.size == steps.count(fixes)
  claim (result is none) == (inside_count(marks, kind) == 0)
  claim if result is some(motion) { is_motion_variance(motion.variance) }
  claim if result is some(motion) { motion.withheld_fixes == inside_count(marks, kind) }
  claim predict.calls.size == inside_count(marks, kind)

  var predictions = List<Prediction>()
  for at in 1..marks.size {
    invariant predictions.size == inside_before(marks, kind, at)
    invariant predict.calls.size == predictions.size

    if marks[at - 1] == kind and marks[at] == kind {
      predictions.push(predict(Bridge { from: fixes[at - 1], to: fixes[at + 1] }, fixes[at]))
    }
  }

  if predictions.is_empty() { return none }
  Motion { variance: likeliest_variance(predictions), withheld_fixes: predictions.size }
}

fn predict(bridge: Bridge, withheld: Fix) -> Prediction {
  require bridge.from.time < withheld.time < bridge.to.time
  proved require bridge.from.is_valid(), withheld.is_valid(), bridge.to.is_valid()
  claim result.is_bounded()

  fraction = F64(withheld.time - bridge.from.time) / F64(bridge.seconds())
  (x, y) = bridge.center(fraction)

  spec early = F64(withheld.time - bridge.from.time)
  spec whole = F64(bridge.seconds())
  prove 1.0 <= early <= whole - 1.0 and 2.0 <= whole <= 2e12
  prove 0.0 <= fraction <= 1.0
  prove (whole * fraction - early).abs() <= 0.01
  prove whole * (1.0 - fraction) >= 0.98
  prove bridge.wandering(fraction) >= 0.2 by { cases fraction <= 0.5 }
  prove x.abs() <= 1.1e9 and y.abs() <= 1.1e9

  Prediction {
    squared_miss: ((withheld.x - x).powi(2) + (withheld.y - y).powi(2)) / 2.0,
    wandering: bridge.wandering(fraction),
    // The withheld fix has an error too, which would otherwise be taken for movement.
    fix_error: bridge.fix_error(fraction) + withheld.accuracy.powi(2),
  }
}

fn Prediction.expected(self, variance: F64) -> F64 { @wandering * variance + @fix_error }

// The negative log likelihood, apart from a constant.
fn misfit(predictions: [Prediction], variance: F64) -> F64 {
  math.sum_of(predictions, prediction => {
    expected = prediction.expected(variance)
    expected.ln() + prediction.squared_miss / expected
  })
}

// Whether the misfit's derivative is negative.
fn is_too_small(predictions: [Prediction], variance: F64) -> Bool {
  slope = math.sum_of(predictions, prediction => {
    expected = prediction.expected(variance)
    prediction.wandering * (expected - prediction.squared_miss) / (expected * expected)
  })

  slope < 0.0
}

// The misfit can have several valleys when the fixes differ in accuracy. So this steps down through
// every variance that could matter, finds the bottom of each valley, and keeps the lowest.
fn likeliest_variance(predictions: [Prediction]) -> F64 {
  proved require every prediction in predictions { prediction.is_bounded() }
  claim 0.0 <= result <= 1e20

  // Above `high`, every miss is smaller than expected. Below `negligible`, the fixes' errors are a
  // billion times the wandering, so the variance is as good as 0.
  var high = 0.0, negligible = F64.infinity()
  for prediction in predictions {
    invariant 0.0 <= high <= 1e20 and negligible >= 1e-29

    high = max(high, 2.0 * prediction.squared_miss / prediction.wandering)
    negligible = min(negligible, 1e-9 * prediction.fix_error / prediction.wandering)
  }

  var best = 0.0, was_too_small = false
  while high > negligible {
    // The ladder spans about 50 powers of ten, which takes three Ints to count.
    decreases (whole_part(high * 1e-2), whole_part(high * 1e14), whole_part(high * 1e30))
    invariant 0.0 <= high <= 1e20 and 0.0 <= best <= 1e20

    low = high * 0.75
    proof steps_down(high * 1e-2, low * 1e-2)
    proof steps_down(high * 1e14, low * 1e14)
    proof steps_down(high * 1e30, low * 1e30)
    is_low_too_small = is_too_small(predictions, low)
    if is_low_too_small and not was_too_small {
      bottom = valley_bottom(predictions, low, high)
      if misfit(predictions, bottom) < misfit(predictions, best) { best = bottom }
    }

    (high, was_too_small) = (low, is_low_too_small)
  }

  best
}

spec fn whole_part(x: F64) -> Int { x.to_int_clamped(0, 1 << 61) }

proof fn steps_down(high: F64, low: F64) {
  require 0.0 <= low <= 0.8 * high, high <= 1e51
  claim whole_part(low) <= whole_part(high)
  claim if 8.0 <= high <= 1e18 { whole_part(low) < whole_part(high) }
}

// Halves the interval until it's about as narrow as a float's precision.
fn valley_bottom(predictions: [Prediction], too_small: F64, too_large: F64) -> F64 {
  proved require 0.0 <= too_small <= 1e20, 0.0 <= too_large <= 1e20
  claim 0.0 <= result <= 1e20

  var low = too_small, high = too_large
  for _ in 0..50 {
    invariant 0.0 <= low <= 1e20 and 0.0 <= high <= 1e20

    middle = (low + high) / 2.0
    if is_too_small(predictions, middle) { low = middle } else { high = middle }
  }

  high
}
