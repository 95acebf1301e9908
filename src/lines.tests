// Close calls, which the claims leave out. They go through each call that compares a line.

import random
import ./fixtures { hourly, just_short_of, marked_leaps, marked_steps, marked_wild, one_stray }

// Lines that are exactly 3000 m long.
const spokes = [(3000, 0), (0, 3000), (-3000, 0), (0, -3000), (1800, -2400), (-2400, 1800)]

test "a fix at exactly the distance isn't wild" {
  expect marked_wild(one_stray(1800, 2400), 3000.0) == [0, 0, 0, 0, 0]
  expect marked_wild(one_stray(1800, 2400), each(2999.0, just_short_of(3000.0))) == [1, 0, 0, 0, 0]
}

test "rounding doesn't decide whether a fix is wild" (scale: u32) {
  // The squares of these sides are mostly too large for a float to hold.
  k = 1 + Int(scale) * 7919 % 40_000_000
  expect marked_wild(one_stray(20 * k, -21 * k), F64(29 * k))[0] == 0
  expect marked_wild(one_stray(20 * k, -21 * k), just_short_of(F64(29 * k)))[0] == 1
  expect marked_wild(one_stray(25 * k, 1), F64(25 * k))[0] == 1
}

test "a fix that's beyond the distance by the least that a float can hold is wild" {
  var fixes = hourly([(0, 0), (0, 0), (3000, 0), (0, 0), (0, 0)])
  expect marked_wild(fixes, 3000.0) == [0, 0, 0, 0, 0]
  fixes[2].y = each(1e-200, 5e-324)
  expect marked_wild(fixes, 3000.0) == [0, 0, 1, 0, 0]
}

test "rounding doesn't decide whether a step is travelling" (scale: u32, minutes: u8) {
  // The squares of these sides are mostly too large for a float to hold.
  (k, m) = (1 + Int(scale) * 7919 % 100_000, 1 + Int(minutes))
  (x, y) = (F64(20 * k * m) - 12_345.0, 678.0 - F64(21 * k * m))
  from = Fix { time: -7, x: -12_345.0, y: 678.0, accuracy: 10.0 }
  fixes = [from, Fix { ..from, time: 60 * m - 7, x, y }]
  pace = F64(29 * 60 * k)
  expect marked_steps(fixes, pace, 0, 86_400).0 == [0]
  expect marked_steps(fixes, just_short_of(pace), 0, 86_400).0 == [1]
}

test "the least distance that a float can hold tips a step that's at the pace" {
  tiny = each(5e-324, 1e-200, 1e-14)
  var fixes = hourly([(0, 0), (1000, 0)])
  fixes[0].y = tiny
  expect marked_steps(fixes, 1000.0, 0).0 == [1]
  fixes[1].y = tiny
  expect marked_steps(fixes, 1000.0, 0).0 == [0]
  fixes[0].x = -tiny
  expect marked_steps(fixes, 1000.0, 0).0 == [1]
}

test "a nudge of any size decides a call at exactly the distance or the pace" (seed: u32) {
  var rng = random.new(seed)
  for _ in 0..20 {
    // The nudge is below a metre, with any exponent. It moves the line's end that's at (0, 0).
    size = F64.from_bits(u64(rng.between(1, 1 << 52)) + (u64(rng.below(1022)) << 52))
    (sign, is_along_x) = (2 * rng.below(2) - 1, rng.below(2) == 0)
    (x, y) = spokes[rng.below(spokes.size)]
    var line = hourly([(0, 0), (x, y)])
    if is_along_x { line[0].x = F64(sign) * size } else { line[0].y = F64(sign) * size }

    // Only a nudge toward the other end shortens it.
    toward = sign * if is_along_x { x } else { y }
    mark = u8(if toward > 0 { 0 } else { 1 })
    expect marked_steps(line, 3000.0, 0).0 == [mark]
    expect marked_leaps(line, 3000.0, 1.0) == [mark] and marked_leaps(line, 1.0, 3000.0) == [mark]
    for (stray, rest) in [(line[0], line[1]), (line[1], line[0])] {
      fixes = List.filled_by(5, time => Fix { ..if time == 2 { stray } else { rest }, time })
      expect marked_wild(fixes, 3000.0) == [0, 0, mark, 0, 0]
    }
  }
}
