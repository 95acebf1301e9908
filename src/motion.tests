import random
import ../homerange { estimate_motion }
import ./fixtures { random_record, strip_fix }
import ./plain

fn fix(time: Int, x: F64, y: F64, accuracy: F64 = 10.0) -> Fix { Fix { time, x, y, accuracy } }

test "one withheld fix gives the variance that's worked out by hand" {
  // It's predicted at (100, 0), so its squared miss is (30² + 40²) / 2 = 1250 on each axis. The
  // errors explain 0.75² * 8² + 0.25² * 20² + 5² = 86, and the wandering is 400 * 0.25 * 0.75 = 75.
  fixes = [fix(0, 0.0, 0.0, 8.0), fix(100, 130.0, 40.0, 5.0), fix(400, 400.0, 0.0, 20.0)]
  motion = estimate_motion(fixes, 300)
  expect motion.variance.is_near((1250.0 - 86.0) / 75.0, 1e-9)
  expect motion.withheld_fixes == 1
}

test "misses that the collar's error explains aren't taken for movement" {
  miss = each(0.0, 15.0)
  expect estimate_motion(
    [fix(0, 0.0, 0.0), fix(60, 500.0, miss), fix(120, 1000.0, 0.0)],
    60,
  ).variance == 0.0
}

test "nothing is learned across a gap" {
  early = [fix(0, 0.0, 0.0), fix(60, 50.0, 90.0), fix(120, 100.0, 0.0)]
  late = [fix(181, 9e4, 0.0), fix(241, 0.0, 9e4)]
  expect estimate_motion(early[..] + late[..], 60) == estimate_motion(early, 60)
  expect estimate_motion(early, 59) fails :too_few_fixes
  expect estimate_motion(early[..each(0..3)], 60) fails :too_few_fixes
}

test "the variance of a simulated walk is recovered, with uneven times and accuracies" {
  variance = each(0.02, 8.0)
  var rng = random.new(7), fixes = List<Fix>(), time = 0, x = 5e5, y = 48e5
  for _ in 0..4000 {
    seconds = rng.between(1800, 4 * 3600)
    step = (variance * F64(seconds)).sqrt()
    (time, x, y) = (time + seconds, x + step * rng.normal(), y + step * rng.normal())
    accuracy = 3.0 + 20.0 * rng.float()
    fixes.push(fix(time, x + accuracy * rng.normal(), y + accuracy * rng.normal(), accuracy))
  }

  expect (estimate_motion(fixes, 4 * 3600).variance / variance).is_near(1.0, 0.08)
}

test "the deeper of two valleys wins, whichever side it's on" {
  precise = Prediction { squared_miss: 2.0, wandering: 1.0, fix_error: 1.0 }
  rough = Prediction { squared_miss: 2e7, wandering: 1.0, fix_error: 1e6 }
  expect likeliest_variance([precise, rough]) > 1e6
  expect likeliest_variance([precise, precise, precise, rough]).is_near(1.0, 0.01)
}

test "two valleys that are close together are told apart" {
  // They're at 0.861 and 4.175, and the first is deeper by 0.002.
  precise = Prediction { squared_miss: 0.8, wandering: 1.0, fix_error: 1.0 }
  rough = Prediction { squared_miss: 47.0, wandering: 1.0, fix_error: 10.0 }
  expect likeliest_variance([precise, rough]).is_near(0.861, 0.001)
}

test "movement that's small beside the collar's error is still measured" {
  variance = each(1e-1, 1e-3, 1e-5)
  prediction = Prediction { squared_miss: 1.0 + variance, wandering: 1.0, fix_error: 1.0 }
  expect (likeliest_variance([prediction]) / variance).is_near(1.0, 1e-6)
}

test "no variance on a fine ladder fits better than the estimate" (seed: u32) {
  var rng = random.new(seed), predictions = List<Prediction>()
  for _ in 0..rng.between(1, 5) {
    predictions.push(Prediction {
      squared_miss: (16.0 * rng.float()).exp(),
      wandering: (8.0 * rng.float()).exp(),
      fix_error: (14.0 * rng.float()).exp(),
    })
  }

  best = misfit(predictions, likeliest_variance(predictions))
  for rung in -300..200 {
    expect best <= misfit(predictions, (F64(rung) / 10.0).exp()) + 1e-6
  }
}

test "no fix is predicted across a gap" {
  // The middle fix of these is 50 m from its prediction, so (50² / 2 - 1.5 * 0.01²) / 30 = 41.67.
  close = [strip_fix(0, 0.0), strip_fix(60, 100.0), strip_fix(120, 100.0)]
  far = each(9e4, -3.0)
  fixes = [strip_fix(-61, far)][..] + close[..] + [strip_fix(181, far), strip_fix(241, 0.0)]
  motion = estimate_motion(fixes, 60)
  expect motion.withheld_fixes == 1 and motion.variance.is_near(41.67, 0.01)
  expect estimate_motion(fixes, 61).withheld_fixes == 4
  expect estimate_motion(fixes, each(0, 59)) fails :too_few_fixes
  expect estimate_motion(fixes, -1) fails :negative_gap
  expect estimate_motion(fixes.reversed(), 60) fails :out_of_order(1)
}

test "by the plain version, no variance fits a whole record better than its estimate" (seed: u32) {
  var rng = random.new(seed)
  fixes = random_record(edit rng, rng.between(3, 12))
  variance = estimate_motion(fixes, 7200).variance
  best = plain.misfit(fixes, 7200, variance)
  for other in [0.0, 0.999 * variance, 1.001 * variance]
      + List.filled_by(40, rung => (F64(rung - 20) / 2.0).exp()) {
    expect best <= plain.misfit(fixes, 7200, other) + 1e-9
  }
}
