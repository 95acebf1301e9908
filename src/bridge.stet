// A Brownian bridge: a random walk that's known to pass near two fixes (Horne and others, 2007).
// A `fraction` says how much of its time has gone by, from 0 to 1. At each one, the animal's
// position has a normal distribution that's the same in every direction.

import ./track { Fix }
import ./units { is_time, max_time }

pub data Bridge { from: Fix, to: Fix } where is_time(from.time) and is_time(to.time)

pub fn Bridge.seconds(self) -> Int {
  claim result == @to.time - @from.time and -2 * max_time <= result <= 2 * max_time

  @to.time - @from.time
}

// The most likely position.
pub fn Bridge.center(self, fraction: F64) -> (F64, F64) {
  (@from.x + fraction * (@to.x - @from.x), @from.y + fraction * (@to.y - @from.y))
}

// The variance that comes from the animal's wandering, for a motion variance of 1.
pub fn Bridge.wandering(self, fraction: F64) -> F64 {
  F64(@seconds()) * fraction * (1.0 - fraction)
}

// The variance that comes from the errors of the two fixes.
pub fn Bridge.fix_error(self, fraction: F64) -> F64 {
  ((1.0 - fraction) * @from.accuracy).powi(2) + (fraction * @to.accuracy).powi(2)
}
