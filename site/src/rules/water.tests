import ./day { Day }
import ./examples { logged, plain_setup, pounds }
import ./flock { Pickup }
import ./setup { Setup }
import ./target { Target }

fn metered(readings: [Int]) -> Flock {
  logged(List.filled_by(readings.size, age => (age, Day { water: readings[age] })))
}

fn drops(flock: Flock) -> List<Drop> {
  List.filled_by(flock.days.size, age => drop_at(flock, age)).filter_map(drop => drop)
}

fn flagged(flock: Flock) -> List<Int> { drops(flock).map(drop => drop.age) }

test "a fall of a tenth is flagged, and a smaller one isn't" {
  expect drops(metered([500, 500, 500, 450]))
    == [Drop { age: 3, gallons: 450, expected: 500, percent: 10 }]
  expect flagged(metered([500, 500, 500, 451])) == []
}

test "a drop that lasts is flagged on its second day too" {
  expect flagged(metered([500, 500, 500, 400, 400])) == [3, 4]
}

test "the day after a hot one isn't a drop" {
  expect flagged(metered([500, 500, 500, 700, 500])) == []
}

test "a dry meter is flagged, but a reading that's missing isn't" {
  expect flagged(logged([(1, Day { water: 500 }), (2, Day {}), (3, Day { water: 0 })])) == [3]
}

test "a reading has nothing to be held against after a week without one" {
  expect flagged(logged([(1, Day { water: 500 }), (8, Day { water: 100 })])) == [8]
  expect flagged(logged([(1, Day { water: 500 }), (9, Day { water: 100 })])) == []
}

test "thinning the house isn't a drop, and nor is emptying it or the day of pickup" {
  expect flagged(logged([(1, Day { water: 500 }), (2, Day { water: 350, removed: 3000 })])) == []
  expect flagged(logged([(1, Day { removed: 10_000, water: 500 }), (2, Day { water: 0 })])) == []
  expect flagged(logged([(19, Day { water: 500 }), (20, Day { water: 100 })])) == []
}

test "chicks that drink no more than yesterday have fallen behind" {
  // The target for feed rises from 48 to 56 lb between these days.
  setup = Setup { ..plain_setup(), target: Target.typical() }
  flock = logged([(3, Day { water: 120 }), (4, Day { water: 120 })], setup: setup)
  expect drops(flock) == [Drop { age: 4, gallons: 120, expected: 140, percent: 14 }]
}

test "a drop stays while the birds drink as little, though it's no longer sudden" {
  flock = metered([450, 450, 450, 300, 300, 290])
  expect flagged(flock) == [3, 4]
  expect current_drop(flock) == Drop { age: 5, gallons: 290, expected: 450, percent: 36 }
}

test "a drop ends once they're less than a tenth short, and doesn't come back" {
  expect current_drop(metered([450, 450, 450, 300, 300, 290, 405]))?.percent == 10
  expect current_drop(metered([450, 450, 450, 300, 300, 290, 406])) is none
  expect current_drop(metered([450, 450, 450, 300, 300, 290, 406, 400])) is none
}

test "getting over a second drop doesn't end the first" {
  expect current_drop(metered([450, 450, 450, 300, 300, 300, 100, 300]))
    == Drop { age: 7, gallons: 300, expected: 450, percent: 33 }
}

// The birds drank 300 gal on day 2, where 500 was expected.
fn after_a_drop(age: Int, day: Day) -> Flock {
  logged([(1, Day { water: 500 }), (2, Day { water: 300 }), (age, day)])
}

test "days without a reading don't end a drop" {
  expect current_drop(after_a_drop(9, Day { dead: 1 }))?.age == 2
  expect current_drop(after_a_drop(9, Day { water: 300 }))?.age == 9
}

test "a drop that lasts allows for birds that have left" {
  expect current_drop(after_a_drop(9, Day { removed: 5000, water: 150 }))?.expected == 250
  expect current_drop(after_a_drop(9, Day { removed: 5000, water: 250 })) is none
  expect current_drop(after_a_drop(9, Day { removed: 10_000, water: 0 })) is none
}

test "the day of pickup can end a drop, but its reading is never the one that's shown" {
  expect current_drop(after_a_drop(20, Day { water: 500 })) is none
  var flock = after_a_drop(20, Day { water: 100 })
  expect current_drop(flock)?.age == 2
  flock.close(20, Pickup { weight: pounds(300), leftover: 0 })
  expect current_drop(flock) is none
}

test "a mended leak is an alert only until the birds have grown into the old reading" {
  // They drink a gallon for each pound of the target, and 40 more leak until day 23.
  setup = Setup { ..plain_setup(), pickup_age: 49, target: Target.typical() }
  var flock = Flock(setup), alerted = List<Int>()
  for age in 20..49 {
    flock.record(age, Day { water: setup.target.intake_at(age) + if age < 23 { 40 } else { 0 } })
    if current_drop(flock) is not none { alerted.push(age) }
  }

  // 307 gal was expected on day 24. They drink 299 on day 27, and 311 on day 28.
  expect flagged(flock) == [23, 24] and alerted == [23, 24, 25, 26, 27]
}

test "a drop is flagged after a long weekend with no readings" {
  expect flagged(logged([(1, Day { water: 500 }), (5, Day { water: 100 })])) == [5]
}

test "the day after a hot one isn't a drop when a reading was missed either" {
  readings = [(1, 500), (2, 500), (4, 700), (5, 500)]
  expect flagged(logged(readings.map(((age, water)) => (age, Day { water })))) == []
}

type Gap = Int where 1 <= it <= 2
type Gaps = List<Gap> where 4 <= it.size <= 9
type HotDay = Int where 500 <= it <= 2000

test "one hot day in a steady flock is never a drop, though she reads every other day or so" (
  gaps: Gaps,
  hot: HotDay,
) {
  pages = List.filled_by(gaps.size, i => {
    (gaps[..i].sum(gap => Int(gap)), Day { water: if i == 2 { hot } else { 500 } })
  })

  expect flagged(logged(pages)) == []
}
