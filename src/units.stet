// The ranges of times and lengths. They're far wider than any record on Earth needs, and only keep
// the arithmetic from overflowing.

// The longest record that this allows still fits in an Int when it's counted in microseconds.
pub const max_time = 1_000_000_000_000

const max_metres = 1e9

// A millimetre is still thousands of times the rounding error of the largest coordinate.
const min_length = 0.001

// No record within these ranges gives a higher estimate.
const max_motion_variance = 1e20

pub fn is_time(seconds: Int) -> Bool { -max_time <= seconds <= max_time }

// These are false for NaN.
pub fn is_coordinate(metres: F64) -> Bool { -max_metres <= metres <= max_metres }
pub fn is_length(metres: F64) -> Bool { min_length <= metres <= max_metres }
pub fn is_motion_variance(variance: F64) -> Bool { 0.0 <= variance <= max_motion_variance }
