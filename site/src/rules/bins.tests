import ./day { Day }
import ./examples { delivery, logged }

test "the level falls by what's eaten, rises by what's delivered, and stops at empty" {
  flock = logged([(1, Day { removed: 5000 }), (2, delivery(:starter, 500))])
  expect levels_through(flock, 8) == [6000, 5000, 4500, 3500, 2500, 1500, 500, 0, 0]
  expect eaten_by(flock, 3) == 5000
}

test "a reading resets the level, but one alone says nothing of appetite" {
  flock = logged([(1, Day { bin_reading: 7000 })])
  expect levels_through(flock, 2) == [6000, 7000, 5000] and appetite_by(flock, 2).rate == 1000
}
