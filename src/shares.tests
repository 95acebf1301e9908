fn shared(total: Int, take weights: List<Int>) -> List<Int> {
  share_out(total, edit weights)
  weights
}

expect shared(10, [1, 0, 1, 1, 0]) == [3, 0, 3, 4, 0]
expect shared(0, [0, 0]) == [0, 0]
expect shared(1 << 61, [1 << 59, 3 << 59]) == [1 << 59, 3 << 59]

test "each share is less than 1 from its exact value" (total: u16, first: u16, rest: List<u16>) {
  weights = [Int(first) + 1] + rest.map(weight => Int(weight))
  whole = weights.sum()
  for at, share in shared(total, weights) {
    expect (share * whole - Int(total) * weights[at]).abs() < whole
  }
}
