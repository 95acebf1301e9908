// Outlines ranges on a time-spent grid. A range takes the busiest cells first, until it holds its
// percentage of the time. Cells that tie are taken together, so that no direction is favoured.

import ./problem { Problem }

// What a mask covers.
pub data Coverage {
  // How many cells are marked.
  cells: Int,
  // The time that's spent in them.
  microseconds: Int,
}

// These are the count and the time of just the cells that `mask` marks.
pub spec fn Coverage.measures(self, mask: [u8], times: [Int]) -> Bool {
  mask.size == times.size
    and @cells == mask.count(each => each == 1)
    and @microseconds
      == range_list(0, times.size).sum(at => if mask[at] == 1 { times[at] } else { 0 })
}

pub spec fn is_time_grid(times: [Int]) -> Bool {
  times.all(time => time >= 0) and times.sum() <= Int.max_value()
}

// The job may pass a grid that it has made itself, such as the sum of a herd's.
pub fn checked_total(times: [Int]) -> Int fails Problem {
  claim succeeds == is_time_grid(times)
  claim if succeeds { result == times.sum() }

  var total = 0
  for time in times {
    if time < 0 { fail :bad_time_grid }
    total = total.checked_add(time) else fail :bad_time_grid
  }

  total
}

spec fn time_above(times: [Int], level: Int) -> Int {
  times.sum(time => if time > level { time } else { 0 })
}

// A cell is in a range exactly when the cells that are busier than it aren't enough.
pub spec fn is_in_range(times: [Int], percent: Int, time: Int) -> Bool {
  100 * time_above(times, time) < percent * times.sum()
}

// The time of the quietest cell that's in a range. It's at least 1, so an empty cell is never in.
pub fn cutoff(times: [Int], total: Int, percent: Int) -> Int {
  proved require is_time_grid(times), total == times.sum(), 1 <= percent <= 100
  claim result >= 1
  claim every time in times { (time >= result) == is_in_range(times, percent, time) }
  claim 100 * time_above(times, result - 1) >= percent * times.sum()

  var visited = times.filter(time => time > 0)
  visited.sort_by_int(time => time)
  prove visited.sum() == total
  wanted = i128(total) * i128(percent)

  var held = 0
  for at, time in reverse visited {
    invariant held == visited[at..].sum()
    invariant held == 0 or 100 * held < wanted

    prove visited[at..].sum() <= visited.sum()
    held += time
    if i128(held) * 100 >= wanted {
      proof split_at(visited, at)
      proof same_time_above(times, visited, time)
      proof same_time_above(times, visited, time - 1)
      prove 100 * time_above(times, time) < wanted <= 100 * time_above(times, time - 1)
      prove every other in times { (other >= time) == is_in_range(times, percent, other) } by {
        less_above_a_higher_level(times, time, other)
        less_above_a_higher_level(times, other, time - 1)
      }

      return time
    }
  }

  1  // The grid is empty.
}

// Sets the mask to 1 where a cell's time is from `low` to `high`, and to 0 elsewhere.
pub fn mark(times: [Int], low: Int, high: Int, edit mask: [u8]) -> Coverage {
  require mask.size == times.size
  proved require is_time_grid(times)
  claim every at in 0..times.size {
    mask[at] == if low <= times[at] <= high { 1 } else { 0 }
  }

  claim result.cells == times.count(time => low <= time <= high)
  claim result.microseconds == times.sum(time => if low <= time <= high { time } else { 0 })

  var cells = 0, microseconds = 0
  for at, time in times {
    if low <= time <= high {
      mask[at] = 1
      cells += 1
      microseconds += time
    } else {
      mask[at] = 0
    }
  }

  Coverage { cells, microseconds }
}

proof fn less_above_a_higher_level(times: [Int], low: Int, high: Int) {
  require every time in times { time >= 0 }
  claim if low <= high { time_above(times, high) <= time_above(times, low) }
}

proof fn same_time_above(times: [Int], visited: [Int], level: Int) {
  require level >= 0, is_permutation(visited, times.filter(time => time > 0))
  claim time_above(visited, level) == time_above(times, level)
}

proof fn split_at(sorted: [Int], at: Int) {
  require 0 <= at < sorted.size, every time in sorted { time > 0 }
  require every k in 0..at { sorted[k] <= sorted[at] }
  require every k in at..sorted.size { sorted[k] >= sorted[at] }
  claim time_above(sorted, sorted[at]) <= sorted[at + 1..].sum()
  claim time_above(sorted, sorted[at] - 1) >= sorted[at..].sum()
}
