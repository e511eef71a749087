import ./day { Day }
import ./examples { logged, plain_setup }
import ./flock { Pickup }
import ./setup { Setup }
import ./target { Target }

fn metered(readings: [Int]) -> Flock {
  logged(List.filled_by(readings.size, age => (age, Day { water: readings[age] })))
}

fn drops(flock: Flock) -> List<Drop> {
  List.filled_by(flock.days.size, age => drop_at(flock, age)).filter_map(drop => drop)
}

fn flagged(flock: Flock) -> List<Int> { drops(flock).map(drop => drop.age) }

test "a fall of a tenth is flagged, and a smaller one isn't" {
  expect drops(metered([500, 500, 500, 450]))
    == [Drop { age: 3, gallons: 450, expected: 500, percent: 10 }]
  expect flagged(metered([500, 500, 500, 451])) == []
}

test "a drop that lasts is flagged on its second day too" {
  expect flagged(metered([500, 500, 500, 400, 400])) == [3, 4]
}

test "the day after a hot one isn't a drop" {
  expect flagged(metered([500, 500, 500, 700, 500])) == []
}

test "a dry meter is flagged, but a reading that's missing isn't" {
  expect flagged(logged([(1, Day { water: 500 }), (2, Day {}), (3, Day { water: 0 })])) == [3]
}

test "a reading has nothing to be held against after a week without one" {
  expect flagged(logged([(1, Day { water: 500 }), (8, Day { water: 100 })])) == [8]
  expect flagged(logged([(1, Day { water: 500 }), (9, Day { water: 100 })])) == []
}

test "thinning the house isn't a drop, and nor is emptying it or the day of pickup" {
  expect flagged(logged([(1, Day { water: 500 }), (2, Day { water: 350, removed: 3000 })])) == []
  expect flagged(logged([(1, Day { removed: 10_000, water: 500 }), (2, Day { water: 0 })])) == []
  expect flagged(logged([(19, Day { water: 500 }), (20, Day { water: 100 })])) == []
}

test "chicks that drink no more than yesterday have fallen behind" {
  // The target for feed rises from 48 to 56 lb between these days.
  setup = Setup { ..plain_setup(), target: Target.typical() }
  flock = logged([(3, Day { water: 120 }), (4, Day { water: 120 })], setup: setup)
  expect drops(flock) == [Drop { age: 4, gallons: 120, expected: 140, percent: 14 }]
}

test "the alert has the latest flagged day's own figures, whatever they drink after it" {
  flock = metered([450, 450, 450, 300, 310, each(290, 450, 900)])
  expect flagged(flock) == [3, 4]
  expect current_drop(flock) == Drop { age: 4, gallons: 310, expected: 450, percent: 31 }
}

test "a second drop takes the first one's place in the alert" {
  expect current_drop(metered([450, 450, 450, 300, 300, 300, 100, 300]))
    == Drop { age: 6, gallons: 100, expected: 300, percent: 67 }
}

// The birds drank 300 gal on day 2, where 500 was expected.
fn after_a_drop(age: Int, day: Day) -> Flock {
  logged([(1, Day { water: 500 }), (2, Day { water: 300 }), (age, day)])
}

test "days without a reading don't end a drop, and nor do birds that leave or the day of pickup" {
  (age, day) = each(
    (9, Day { dead: 1 }),
    (9, Day { removed: 5000, water: 250 }),
    (9, Day { removed: 10_000, water: 0 }),
    (20, Day { water: 500 }),
    (20, Day { water: 100 }),
  )
  expect current_drop(after_a_drop(age, day))?.age == 2
}

test "a closed flock has no alert, until it's reopened" {
  var flock = after_a_drop(20, Day { water: 100 })
  flock.close(20, Pickup { weight: 3.00, leftover: 0 })
  expect current_drop(flock) is none
  flock.reopen()
  expect current_drop(flock)?.age == 2
}

test "a mended leak is an alert until it's dismissed" {
  // They drink a gallon for each pound of the target, and 40 more leak until day 23.
  setup = Setup { ..plain_setup(), pickup_age: 49, target: Target.typical() }
  var flock = Flock(setup), alerted = List<Int>()
  for age in 20..49 {
    flock.record(age, Day { water: setup.target.intake_at(age) + if age < 23 { 40 } else { 0 } })
    if current_drop(flock) is not none { alerted.push(age) }
    if age == 29 { flock.dismiss_drops() }
  }

  expect flagged(flock) == [23, 24] and alerted == [23, 24, 25, 26, 27, 28, 29]
}

test "an earlier day that's flagged after a dismissal alerts" {
  var flock = metered([500, 500, 500, 500, 500, 500, 300])
  flock.dismiss_drops()
  flock.record(2, Day { water: 400 })
  expect flagged(flock) == [2, 6] and current_drop(flock)?.age == 2
}

test "a dismissed day alerts again if its water is changed or erased, but not for a note" {
  var flock = metered([500, 500, 500, 300])
  flock.dismiss_drops()
  flock.record(3, Day { water: 300, note: "Line 2 was shut" })
  expect current_drop(flock) is none
  if each(false, true) { flock.erase(3) } else { flock.record(3, Day { water: 310 }) }
  flock.record(3, Day { water: 300 })
  expect current_drop(flock)?.age == 3
}

type FirstDays = Int where 0 <= it <= 5
type Hundreds = Int where 3 <= it <= 5
type Step = read_meter(FirstDays, Hundreds) | erase(FirstDays) | dismiss

test "whatever she logs and dismisses, the alert is for the latest flagged day that's news to her" (
  steps: List<Step>,
) {
  var flock = metered([500, 500, 500, 300, 500, 300]), is_seen = List.filled(6, false)
  for step in steps {
    match step {
      :read_meter(age, hundreds) => {
        if flock.days[age]?.water != 100 * hundreds { is_seen[age] = false }
        flock.record(age, Day { water: 100 * hundreds })
      }
      :erase(age) => {
        is_seen[age] = false
        flock.erase(age)
      }
      :dismiss => {
        before = drops(flock)
        for drop in before { is_seen[drop.age] = true }
        flock.dismiss_drops()
        expect drops(flock) == before
      }
    }

    expect current_drop(flock) == drops(flock).last_where(drop => not is_seen[drop.age])
  }
}

test "a drop is flagged after a long weekend with no readings" {
  expect flagged(logged([(1, Day { water: 500 }), (5, Day { water: 100 })])) == [5]
}

test "the day after a hot one isn't a drop when a reading was missed either" {
  readings = [(1, 500), (2, 500), (4, 700), (5, 500)]
  expect flagged(logged(readings.map(((age, water)) => (age, Day { water })))) == []
}

type Gap = Int where 1 <= it <= 2
type Gaps = List<Gap> where 4 <= it.size <= 9
type HotDay = Int where 500 <= it <= 2000

test "one hot day in a steady flock is never a drop, though she reads every other day or so" (
  gaps: Gaps,
  hot: HotDay,
) {
  pages = List.filled_by(gaps.size, i => {
    (gaps[..i].sum(gap => Int(gap)), Day { water: if i == 2 { hot } else { 500 } })
  })

  expect flagged(logged(pages)) == []
}
