// The ranges of times and lengths. They're far wider than any record on Earth needs, and only keep
// the arithmetic from overflowing.

// The longest record that this allows still fits in an Int when it's counted in microseconds.
pub const max_time = 1_000_000_000_000

const max_metres = 1e9

// A millimetre is still thousands of times the rounding error of the largest coordinate.
const min_length = 0.001

// No record within these ranges gives a higher estimate.
const max_motion_variance = 1e20

// No two positions are this far apart, so it lets any record through.
const max_distance = 1e10

// In metres an hour.
const max_pace = 1e9

// The claims spell out README.md's numbers, and mustn't use the constants. Every claim about valid
// input calls these functions, so nothing else would notice if a limit moved.
pub fn is_time(seconds: Int) -> Bool {
  claim result == (-1_000_000_000_000 <= seconds <= 1_000_000_000_000)

  -max_time <= seconds <= max_time
}

// These are false for NaN.
pub fn is_coordinate(metres: F64) -> Bool {
  claim result == (-1e9 <= metres <= 1e9)

  -max_metres <= metres <= max_metres
}

pub fn is_length(metres: F64) -> Bool {
  claim result == (0.001 <= metres <= 1e9)

  min_length <= metres <= max_metres
}

pub fn is_motion_variance(variance: F64) -> Bool {
  claim result == (0.0 <= variance <= 1e20)

  0.0 <= variance <= max_motion_variance
}

// The distance for a wild fix or a leap.
pub fn is_distance(metres: F64) -> Bool {
  claim result == (1.0 <= metres <= 1e10)

  1.0 <= metres <= max_distance
}

pub fn is_pace(metres_an_hour: F64) -> Bool {
  claim result == (1.0 <= metres_an_hour <= 1e9)

  1.0 <= metres_an_hour <= max_pace
}
