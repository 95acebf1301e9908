import math

test "the weights match a table of the normal distribution" {
  profile = Bell { mean: 10.0, deviation: 1.0 }.profile(20)
  expect profile.first == 5 and profile.outside == 0.0
  for at, expected in [0.341345, 0.135905, 0.021400, 0.001318] {
    expect profile.weights[5 + at].is_near(expected, 1e-6)
    expect profile.weights[4 - at].is_near(expected, 1e-6)
  }
}

test "what's cut off a bell is shared by all of it, and isn't heaped at its ends" {
  // A normal distribution has 1.48672e-9 between 4.999 and 5 deviations, to first order.
  profile = Bell { mean: 5.999, deviation: 1.0 }.profile(20)
  expect profile.first == 0 and profile.weights[0].is_near(1.48672e-9, 1e-11)
}

test "a narrow bell is counted in full, even on an edge" {
  expect Bell { mean: 2.9, deviation: 1e-6 }.profile(4).weights == [1.0]
  expect Bell { mean: 2.0, deviation: 1e-6 }.profile(4).weights == [0.5, 0.5]
  expect Bell { mean: 4.0, deviation: 1e-6 }.profile(4).outside == 0.5
}

test "all of the probability is accounted for, wherever the bell is" {
  mean = each(-2e12, -3.0, 0.0, 4.2, 9.0, 2e12)
  profile = Bell { mean, deviation: each(0.5, 3.0, 1e6, 1e19) }.profile(9)
  expect profile.weights.all(weight => weight >= 0.0)
  expect (math.sum(profile.weights) + profile.outside).is_near(1.0, 1e-12)
}
