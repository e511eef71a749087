import ./day { Day }
import ./examples { delivery, logged }
import ./feed { Load }
import ./flock { Pickup }
import ./target { Weight }

test "each measure is taken at the age that's asked for" {
  flock = logged([
    (2, Day { dead: 100, culled: 25, removed: 1875, water: 400 }),
    (3, delivery(:starter, 5000)),
    (7, Day { dead: 500, sample: 1.87 }),
  ])
  expect Measure.all.map(measure => figure(flock, measure, 2)) == [none, 125, 500, 56]
  expect figure(flock, :weight, 7) == 182 and figure(flock, :losses, 7) == 625
  expect figure(flock, :water, 7) is none
}

test "a flock whose log stops sooner has no figure, and isn't in the average" {
  var short = logged([(1, Day { dead: 900 }), (9, Day {})])
  short.close(12, Pickup { weight: 2.00, leftover: 0 })
  earlier = [short, logged([(2, Day { dead: 100 }), (15, Day { dead: 700 })])]
  flock = logged([(10, Day { dead: 40 })])

  expect compare(flock, earlier, :losses, 9).average() == 500
  expect compare(flock, earlier, :losses, 10) == Comparison { own: 40, earlier: [none, 100] }
  expect compare(flock, earlier, :losses, 10).difference() == -60
  expect compare(flock, [], :losses, 10).difference() is none
}

type EarlyAge = Int where 0 <= it <= 19
type Amount = Int where 1 <= it <= 400

data Entry { age: EarlyAge, amount: Amount, has_sample: Bool, has_reading: Bool }

fn page_for(entry: Entry) -> (Int, Day) {
  day = Day {
    dead: entry.amount,
    water: entry.amount,
    sample: if entry.has_sample { Weight.units(entry.amount) } else { none },
    loads: [Load { feed: :starter, pounds: entry.amount * 10 }],
    bin_reading: if entry.has_reading { entry.amount * 20 } else { none },
  }

  (entry.age, day)
}

test "nothing that's logged after an age changes a figure for that age" (
  entries: List<Entry>,
  last: Entry,
  measure: Measure,
) {
  pages = entries.map(page_for) + [page_for(last)]
  so_far = pages.filter(((age, _)) => age <= last.age)
  expect figure(logged(pages), measure, last.age) == figure(logged(so_far), measure, last.age)
}

test "a flock that was weighed only at placement isn't compared at its target weight" {
  flock = logged([(0, Day { sample: 0.60 }), (6, Day {})])
  expect figure(flock, :weight, 6) is none
}

test "the few hours before a flock left aren't compared with another's whole day" {
  var gone = logged([(3, Day { water: 100 })])
  gone.close(3, Pickup { weight: 1.30, leftover: 2000 })
  flock = logged([(3, Day { water: 500 })])
  expect compare(flock, [gone], :water, 3).difference() is none
  expect compare(flock, [gone], :feed, 3).difference() is none
  expect compare(flock, [gone], :losses, 3).difference() == 0
}

type LeavingAge = Int where 1 <= it <= 19

test "two flocks that are alike until one leaves never differ, and are compared until then" (
  leaves_at: LeavingAge,
  last_gallons: Amount,
  measure: Measure,
) {
  page = Day { ..delivery(:starter, 2000), dead: 5, water: 500, sample: 1.50 }
  stays = logged(List.filled_by(20, age => (age, page)))
  var leaves = logged(
    List.filled_by(leaves_at, age => (age, page))
      + [(Int(leaves_at), Day { ..page, water: last_gallons })]
  )
  leaves.close(leaves_at, Pickup { weight: 1.50, leftover: 0 })

  for age in 1..20 {
    difference = compare(stays, [leaves], measure, age).difference()
    expect difference == 0 or (difference is none and age >= leaves_at)
  }
}
