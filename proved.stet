// Rules that span several calls of the library. Each function makes the real calls.

import ./homerange

// Every cell in a smaller percentage range is in each larger one.
pub fn ranges_are_nested(microseconds: [Int], smaller: Int, larger: Int) -> Bool {
  require smaller <= larger
  claim if succeeds { result }

  var inner = List.filled(microseconds.size, u8(0)), outer = List.filled(microseconds.size, u8(0))
  _ = homerange.fill_range_mask(microseconds, smaller, edit inner)
  _ = homerange.fill_range_mask(microseconds, larger, edit outer)
  for at, mark in inner {
    if mark == 1 and outer[at] != 1 { return false }
  }

  true
}
