// Outlines ranges on a time-spent grid. A range takes the busiest cells first, until it holds its
// percentage of the time. Cells that tie are taken together, so that no direction is favoured.

import ./problem { Problem }

// What a mask covers.
pub data Coverage {
  // How many cells are marked.
  cells: Int,
  // The time that's spent in them.
  microseconds: Int,
}

pub spec fn is_time_grid(times: [Int]) -> Bool {
  times.all(time => time >= 0) and times.sum() <= Int.max_value()
}

// The job may pass a grid that it has made itself, such as the sum of a herd's.
pub fn check_time_grid(times: [Int]) fails Problem {
  claim succeeds == is_time_grid(times)

  var total = 0
  for time in times {
    if time < 0 { fail :bad_time_grid }
    total = total.checked_add(time) else fail :bad_time_grid
  }
}

// The time of the quietest cell that's in a range. It's at least 1, so an empty cell is never in.
pub fn cutoff(times: [Int], percent: Int) -> Int {
  proved require is_time_grid(times), 1 <= percent <= 100

  var visited = times.filter(time => time > 0)
  visited.sort_by_int(time => time)
  wanted = i128(visited.sum()) * i128(percent)

  var held = 0
  for time in reverse visited {
    held += time
    if i128(held) * 100 >= wanted { return time }
  }

  1  // The grid is empty.
}

// Sets the mask to 1 where a cell's time is from `low` to `high`, and to 0 elsewhere.
pub fn mark(times: [Int], low: Int, high: Int, edit mask: [u8]) -> Coverage {
  require mask.size == times.size

  var cells = 0, microseconds = 0
  for at, time in times {
    if low <= time <= high {
      mask[at] = 1
      cells += 1
      microseconds += time
    } else {
      mask[at] = 0
    }
  }

  Coverage { cells, microseconds }
}
