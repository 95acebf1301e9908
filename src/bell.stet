// A normal distribution along one axis of a grid. It's measured in cells, so cell i runs from i to
// i + 1.

// A bell is cut off this many deviations from its mean, which moves less than a millionth of it.
const reach = 5.0

const root_half = 0.5.sqrt()
const erf_at_reach = (reach * root_half).erf()

pub data Bell { mean: F64, deviation: F64 }

pub fn Bell.low(self) -> F64 { @mean - reach * @deviation }
pub fn Bell.high(self) -> F64 { @mean + reach * @deviation }

// The bell that reaches from `low` to `high`.
pub fn Bell.between(low: F64, high: F64) -> Bell {
  Bell { mean: (low + high) / 2.0, deviation: (high - low) / (2.0 * reach) }
}

// The probability of being below `edge`, which is exactly 0 or 1 beyond the bell's reach.
fn Bell.below(self, edge: F64) -> F64 {
  if edge <= @low() { return 0.0 }
  if edge >= @high() { return 1.0 }
  0.5 + 0.5 * ((edge - @mean) / @deviation * root_half).erf() / erf_at_reach
}

// How a bell falls on a line of cells.
pub data Profile {
  // The first cell that it reaches.
  first: Int,
  // The probability of each cell from that one on.
  weights: List<F64>,
  // The probability of being beyond either end of the line.
  outside: F64,
}

pub spec fn Profile.fits(self, cell_count: Int) -> Bool {
  0 <= @first <= cell_count - @weights.size
}

// Each weight is an integral over its cell, and not a sample at the centre, so a bell that's far
// narrower than a cell is still counted in full.
pub fn Bell.profile(self, cell_count: Int) -> Profile {
  require cell_count >= 0
  claim result.fits(cell_count)

  first = @low().floor().to_int_clamped(0, cell_count)
  end = (@high().floor() + 1.0).to_int_clamped(first, cell_count)

  var weights = List.filled(end - first, 0.0), below = @below(F64(first))
  for at, edit weight in weights {
    // Rounding mustn't take the running probability backward, or a weight would be negative.
    next = max(below, @below(F64(first + at + 1)))
    (weight, below) = (next - below, next)
  }

  Profile { first, weights, outside: max(0.0, @below(0.0) + (1.0 - @below(F64(cell_count)))) }
}
