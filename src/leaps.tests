import ../homerange { mark_leaps }
import ./fixtures { hourly, just_beyond, just_short_of, marked_leaps, one_stray }

test "a leap is beyond both the distance and the pace" {
  fixes = hourly([(0, 0), (0, 0), (1800, -2400), (1800, -2400), (0, 0)])
  short = just_short_of(3000.0)
  expect marked_leaps(fixes, each(1.0, short), each(1.0, short)) == [0, 1, 0, 1]
  expect marked_leaps(fixes, 3000.0, 1.0) == [0; 4]
  expect marked_leaps(fixes, 1.0, 3000.0) == [0; 4]
  expect marked_leaps(fixes[..each(0, 1)], 1.0, 1.0) == []
}

test "a call that's refused leaves the leaps' marks alone" {
  fixes = one_stray(9000, 0)
  var marks = [u8(9); 5], repeated = copy fixes
  repeated[2].time = fixes[1].time
  for bad in [0.0, F64.nan(), just_short_of(1.0), just_beyond(1e10)] {
    expect mark_leaps(fixes, bad, 1.0, edit marks[..4]) fails :bad_distance
    expect mark_leaps(fixes, 1.0, bad, edit marks[..4]) fails :bad_pace
  }

  expect mark_leaps(fixes, 1.0, 1.0, edit marks[..each(0, 3, 5)]) fails :wrong_step_count
  expect mark_leaps(repeated, 1.0, 1.0, edit marks[..4]) fails :out_of_order(2)
  expect marks == [9; 5]
}
