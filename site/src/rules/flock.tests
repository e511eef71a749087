import ./examples { delivery, logged, plain_setup }

test "deaths, culls and removals all come off the live count, but only two are losses" {
  flock = logged([(1, Day { dead: 30, culled: 5 }), (4, Day { dead: 2, removed: 1000 })])
  expect [0, 1, 3, 4].map(age => flock.live_at(age)) == [10_000, 9965, 9965, 8963]
  expect flock.lost_by(3) == 35 and flock.lost_by(4) == 37
}

test "a corrected day replaces the first, and an erased one gives its birds back" {
  var flock = logged([(1, Day { dead: 300 }), (2, Day { dead: 7 })])
  flock.record(1, Day { dead: 30 })
  expect flock.live() == 9963
  flock.erase(2)
  expect flock.live() == 9970 and flock.last_logged() == 1
}

test "an early day can't take birds that a later day has removed" {
  var flock = logged([(1, Day { dead: 10 }), (9, Day { removed: 9900 })])
  expect flock.record(1, Day { dead: 101 }) fails :too_many_birds(100)
  flock.record(1, Day { dead: 100 })
  expect flock.live() == 0
}

test "a delivery has to fit between those before it and those after it" {
  var flock = logged([(3, delivery(:grower, 500)), (9, delivery(:finisher, 500))])
  expect flock.record(5, delivery(:starter, 500)) fails :feed_out_of_order(3)
  expect flock.record(5, delivery(:withdrawal, 500)) fails :feed_out_of_order(9)
  flock.record(5, delivery(:grower, 500))
  flock.record(3, delivery(:starter, 500))
  expect flock.latest_feed() == :finisher
}

test "the setup can't be changed to one that the log doesn't fit" {
  var flock = logged([(12, Day { dead: 40 })])
  expect flock.change_setup(Setup { ..plain_setup(), placed: 39 }) fails :too_few_placed(40)
  expect flock.close(11, Pickup { weight: 2.00, leftover: 0 }) fails :pickup_too_early(12)
  flock.close(12, Pickup { weight: 2.00, leftover: 0 })
  expect flock.record(13, Day {}) fails :after_pickup
}
