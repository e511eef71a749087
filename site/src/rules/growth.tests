import ./day { Day }
import ./examples { logged }
import ./target { Weight }

fn weighed(hundredths: Int) -> Day { Day { sample: Weight.units(hundredths) } }

test "a flock that hasn't been weighed follows the target" {
  flock = logged([(3, Day { dead: 1 })])
  expect weight_at(flock, 20) == 300 and not is_weighed_by(flock, 20)
}

test "a sample after a week pulls the rest of the curve 70% of the way" {
  // The target on day 7 is 1.70 lb, so this is 10% over.
  flock = logged([(7, weighed(187))])
  expect [6, 7, 20].map(age => bend_at(flock, age)) == [1000, 1070, 1070]
  expect weight_at(flock, 20) == 321
  expect is_weighed_by(flock, 7) and not is_weighed_by(flock, 6)
}

test "a sample on the very next day pulls it only a quarter of the way" {
  // The second is 5% under its target of 1.80 lb, which is 120 thousandths below the curve.
  expect bend_at(logged([(7, weighed(187)), (8, weighed(171))]), 20) == 1040
}

test "a slipped decimal point counts as no more than half again the target" {
  expect bend_at(logged([(7, weighed(1870))]), 20) == 1350
  expect bend_at(logged([(7, weighed(17))]), 20) == 650
}

test "a sample on the day of placement doesn't move the curve, nor weaken the next" {
  expect bend_at(logged([(0, weighed(140))]), 20) == 1000
  expect bend_at(logged([(0, weighed(140)), (7, weighed(187))]), 20) == 1070
}
