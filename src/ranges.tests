import ../homerange { fill_corridor_mask, fill_range_mask, fill_time_grid }
import ./fixtures { strip, strip_fix }
import ./grid { Grid }

fn range_of(times: [Int], percent: Int) -> List<u8> {
  var mask = List.filled(times.size, u8(9))
  _ = fill_range_mask(times, percent, edit mask)
  mask
}

test range_of {
  [30, 0, 50, 4, 16], 50        => [0, 0, 1, 0, 0]
  [30, 0, 50, 4, 16], 51        => [1, 0, 1, 0, 0]
  [30, 0, 50, 4, 16], 100       => [1, 0, 1, 1, 1]
  [5, 5, 1, 5], 1               => [1, 1, 0, 1]
  [0, 0], 100                   => [0, 0]
  [], 50                        => []
  [Int.max_value() - 1, 1], 99  => [1, 0]
  [Int.max_value() - 1, 1], 100 => [1, 1]
  [Int.max_value()], 1          => [1]
}

test "each range holds its share, needs its quietest cells, and contains the last" (
  small: List<u8>,
) {
  times = small.map(time => Int(time))
  var last = List.filled(times.size, u8(0))
  for percent in 1..=100 {
    var mask = List.filled(times.size, u8(9)), inside = List<Int>()
    coverage = fill_range_mask(times, percent, edit mask)
    for at, time in times {
      expect last[at] <= mask[at] <= 1
      if mask[at] == 1 { inside.push(time) }
    }

    expect coverage == Coverage { cells: inside.size, microseconds: inside.sum() }
    expect 100 * inside.sum() >= percent * times.sum()
    if inside.min() is some(quietest) {
      expect times.count(time => time >= quietest) == inside.size
      expect 100 * inside.filter(time => time > quietest).sum() < percent * times.sum()
    }

    last = mask
  }
}

test "a call that's refused leaves the mask alone" {
  var mask = [u8(9); 2]
  expect fill_range_mask([1, 2], each(0, 101), edit mask) fails :bad_percent
  expect fill_range_mask([1, 2, 3], 50, edit mask) fails :wrong_size
  expect fill_range_mask([1, each(-1, Int.max_value())], 50, edit mask) fails :bad_time_grid
  expect mask == [9; 2]
}

test "a walk between two long stays is a corridor between two cores" {
  fixes = [
    strip_fix(0, 50.0),
    strip_fix(40_000, 50.0),
    strip_fix(44_000, 450.0),
    strip_fix(84_000, 450.0),
  ]
  grid = Grid { ..strip, columns: 6, impassable: [0; 6] }
  var cells = [0; 6], mask = [u8(9); 6]
  _ = fill_time_grid(fixes, 40_000, 0.0, grid, edit cells)
  expect range_of(cells, 50) == [1, 0, 0, 0, 1, 0]
  expect fill_corridor_mask(cells, 50, 99, edit mask).cells == 3
  expect mask == [0, 1, 1, 1, 0, 0]
}

test "a corridor reports its own cells and time" {
  times = [30, 0, 50, 4, 16]
  var mask = [u8(9); 5]
  expect fill_corridor_mask(times, 50, 95, edit mask) == Coverage { cells: 2, microseconds: 46 }
  expect mask == [1, 0, 0, 0, 1]
  expect fill_corridor_mask(times, 51, each(51, 80), edit mask)
    == Coverage { cells: 0, microseconds: 0 }
  expect mask == [0; 5]
}

test "a corridor is refused if its percentages or its arrays are wrong" {
  var mask = [u8(9); 2]
  expect fill_corridor_mask([1, 2], 0, 99, edit mask) fails :bad_percent
  expect fill_corridor_mask([1, 2], 50, 101, edit mask) fails :bad_percent
  expect fill_corridor_mask([1, 2], 99, 50, edit mask) fails :core_too_large
  expect fill_corridor_mask([1], 50, 99, edit mask) fails :wrong_size
  expect fill_corridor_mask([1, -2], 50, 99, edit mask) fails :bad_time_grid
  expect mask == [9; 2]
}
