import random
import ../homerange { mark_wild_fixes }
import ./fixtures { hourly, just_beyond, just_short_of, marked_wild, one_stray, random_record }
import ./plain

test "a record of fewer than five fixes has no wild fix" {
  count = each(0..5)
  expect marked_wild(one_stray(100_000, 0)[..count], each(1.0, 3000.0)) == List.filled(count, u8(0))
}

test "a migration has no wild fix, unless the record is cut in mid-journey" {
  migration = hourly([0, 0, 0, 10_000, 20_000, 30_000, 30_000, 30_000].map(x => (x, 0)))
  expect marked_wild(migration, 1.0) == [0; 8]
  cut = hourly([0, 2000, 4000, 6000, 8000, 10_000].map(x => (x, 0)))
  expect marked_wild(cut, 3000.0) == [1, 0, 0, 0, 0, 1]
}

test "the middle of five fixes needn't be one of them" {
  fixes = hourly([(0, 100), (100, 0), (500, 500), (200, 400), (400, 200)])
  expect marked_wild(fixes, 220.0) == [1, 1, 1, 0, 0]
}

test "two bad fixes in a row are found, and three are missed" {
  two = hourly([0, 0, 0, 9000, 9000, 0, 0, 0].map(y => (0, y)))
  expect marked_wild(two, 3000.0) == [0, 0, 0, 1, 1, 0, 0, 0]
  three = hourly([0, 0, 0, 9000, 9000, 9000, 0, 0, 0].map(y => (0, y)))
  expect marked_wild(three, 3000.0) == [0; 9]
}

test "in fast travel, a failed fix can have good ones beside it marked too" {
  fixes = hourly([100, 110, 120, 130, 0, 150, 160, 170, 180].map(km => (1000 * km, 0)))
  expect marked_wild(fixes, 9000.0)[2..7] == [1, 1, 1, 0, 0]
}

test "fixes are marked as the plain version marks them" (seed: u32) {
  // A small lattice has many ties, both among the five and at exactly the distance.
  var rng = random.new(seed), fixes = random_record(edit rng, rng.below(12))
  step = [1, 1000, 99_999_989][rng.below(3)]
  (west, south) = (rng.between(-1_000_000_000, 0), rng.between(-1_000_000_000, 0))
  places =
    List.filled_by(fixes.size, _ => (west + step * rng.below(8), south + step * rng.below(8)))
  for at, place in places { (fixes[at].x, fixes[at].y) = (F64(place.0), F64(place.1)) }
  for steps in 1..=10 {
    expect marked_wild(fixes, F64(steps * step)) == plain.wild_marks(places, steps * step)
  }
}

test "a call that's refused leaves the marks alone" {
  fixes = one_stray(9000, 0)
  var marks = [u8(9); 6], repeated = copy fixes
  repeated[2].time = fixes[1].time
  for distance in [0.0, -1.0, F64.nan(), F64.infinity(), just_short_of(1.0), just_beyond(1e10)] {
    expect mark_wild_fixes(fixes, distance, edit marks[..5]) fails :bad_distance
  }

  expect mark_wild_fixes(fixes, 3000.0, edit marks[..each(0, 4, 6)]) fails :wrong_mark_count
  expect mark_wild_fixes(repeated, 3000.0, edit marks[..5]) fails :out_of_order(2)
  expect mark_wild_fixes(repeated[..3], 3000.0, edit marks[..3]) fails :out_of_order(2)
  expect marks == [9; 6]
  expect marked_wild(fixes, 1e10) == [0; 5]
}
