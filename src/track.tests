const first = Fix { time: 100, x: 500_000.0, y: 4_800_000.0, accuracy: 10.0 }
const second = Fix { ..first, time: 200 }

expect check([]) succeeds
expect check([first, second]) succeeds
expect check([second, first]) fails :out_of_order(1)
expect check([first, second, second]) fails :out_of_order(2)

test "a time in milliseconds is refused, as is any other that's out of range" {
  time = each(1_799_366_400_000, Int.max_value(), Int.min_value())
  expect check([first, Fix { ..second, time }]) fails :bad_time(1)
}

test "a position has to be a number in range" {
  bad = each(F64.nan(), F64.infinity(), -1.1e9)
  expect check([first, Fix { ..second, x: bad }]) fails :bad_position(1)
  expect check([Fix { ..first, y: bad }, second]) fails :bad_position(0)
}

test "an accuracy that's missing isn't taken for a perfect fix" {
  accuracy = each(0.0, -1.0, F64.nan(), F64.infinity())
  expect check([first, Fix { ..second, accuracy }]) fails :bad_accuracy(1)
}

expect may_bridge(first, second, 100)
expect not may_bridge(first, second, 99)
