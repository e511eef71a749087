import ./day { Day }
import ./examples { logged, plain_setup }
import ./setup { Setup }
import ./target { Target }

fn metered(readings: [Int]) -> Flock {
  logged(List.filled_by(readings.size, age => (age, Day { water: readings[age] })))
}

fn drops(flock: Flock) -> List<Drop> {
  List.filled_by(flock.days.size, age => drop_at(flock, age)).filter_map(drop => drop)
}

fn flagged(flock: Flock) -> List<Int> { drops(flock).map(drop => drop.age) }

test "a fall of a tenth is flagged, and a smaller one isn't" {
  expect drops(metered([500, 500, 500, 450]))
    == [Drop { age: 3, gallons: 450, expected: 500, percent: 10 }]
  expect flagged(metered([500, 500, 500, 451])) == []
}

test "a drop that lasts is flagged on its second day too" {
  expect flagged(metered([500, 500, 500, 400, 400])) == [3, 4]
}

test "the day after a hot one isn't a drop" {
  expect flagged(metered([500, 500, 500, 700, 500])) == []
}

test "a dry meter is flagged, but a reading that's missing isn't" {
  expect flagged(logged([(1, Day { water: 500 }), (2, Day {}), (3, Day { water: 0 })])) == [3]
}

test "a reading has nothing to be held against after three days without one" {
  expect flagged(logged([(1, Day { water: 500 }), (4, Day { water: 100 })])) == [4]
  expect flagged(logged([(1, Day { water: 500 }), (5, Day { water: 100 })])) == []
}

test "thinning the house isn't a drop, and nor is emptying it or the day of pickup" {
  expect flagged(logged([(1, Day { water: 500 }), (2, Day { water: 350, removed: 3000 })])) == []
  expect flagged(logged([(1, Day { removed: 10_000, water: 500 }), (2, Day { water: 0 })])) == []
  expect flagged(logged([(19, Day { water: 500 }), (20, Day { water: 100 })])) == []
}

test "chicks that drink no more than yesterday have fallen behind" {
  // The target for feed rises from 48 to 56 lb between these days.
  setup = Setup { ..plain_setup(), target: Target.typical() }
  flock = logged([(3, Day { water: 120 }), (4, Day { water: 120 })], setup: setup)
  expect drops(flock) == [Drop { age: 4, gallons: 120, expected: 140, percent: 14 }]
}
