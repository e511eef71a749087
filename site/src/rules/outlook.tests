import ./day { Day }
import ./early_feed
import ./entry { Entry }
import ./examples { date_of, delivery, logged, outlook_on, plain_setup }
import ./feed { Feed }
import ./flock { Pickup }
import ./setup { FlockSize, Notice, PickupAge, Setup, Volume }
import ./target { Intake, Target, Week, Weight }

fn first_planned(outlook: Outlook) -> Int? { outlook.plan.first()?.need.age }

test "a new flock is planned from its first day, even before it's placed" {
  outlook = outlook_on(logged([]), -5)
  expect outlook.plan.size == 20 and outlook.stock == 8000
  expect outlook.still_to_order() == 32_000 and outlook.leftover() == 0
  expect outlook.days_of_feed() == 4 and outlook.first_dry_day() is none
}

test "today stays in the plan until it has a delivery or a reading" {
  expect first_planned(outlook_on(logged([(3, Day { dead: 4 })]), 3)) == 3
  expect first_planned(outlook_on(logged([(3, delivery(:starter, 500))]), 3)) == 4
  expect first_planned(outlook_on(logged([(3, Day { bin_reading: 500 })]), 3)) == 4
}

test "the birds go on eating on days that weren't logged" {
  expect outlook_on(logged([(0, Day {})]), 3).stock == 2000
}

test "a clock that has been set back doesn't plan for days that are logged" {
  expect first_planned(outlook_on(logged([(5, delivery(:starter, 500))]), 2)) == 6
}

test "nothing is planned once pickup has passed, or the flock is closed" {
  expect outlook_on(logged([]), 20).plan == [] and outlook_on(logged([]), 9000).plan == []
  var flock = logged([])
  flock.close(10, Pickup { weight: 2.00, leftover: 0 })
  expect outlook_on(flock, 5).plan == []
}

test "the pickup forecast bends the weight, and carries the usual losses forward" {
  flock = logged([
    (5, Day { dead: 90 }),
    (6, Day { dead: 3, culled: 1 }),
    (7, Day { dead: 2, removed: 904, sample: 1.87 }),
  ])
  outlook = outlook_on(flock, 7)
  expect outlook.pickup_weight == 321 and outlook.pickup_birds == 9000 - 4 * 13
  expect outlook.live_weight() == 28_723
}

test "one terrible day isn't carried forward" {
  expect outlook_on(logged([(0, Day { dead: 5000 })]), 0).pickup_birds == 5000 - 10 * 20
}

test "bins that are empty on a Sunday are shown to run dry" {
  expect outlook_on(logged([(5, Day { bin_reading: 1000 })]), 6).first_dry_day() == 6
}

type HouseSize = Int where 5000 <= it <= 30_000
type DayOfWeek = Int where 0 <= it <= 6

test "a grower who logs just what's suggested never runs dry, and ends with next to nothing" (
  placed: HouseSize,
  weekday: DayOfWeek,
) {
  var flock = Flock(Setup { ..Setup.typical("Any", date_of(weekday)), placed, opening_feed: 5000 })
  for age in 0..49 {
    outlook = outlook_on(flock, weekday + age)
    expect early_feed.find_all(flock, outlook, age) == []
    today = outlook.plan[0]
    expect not today.runs_dry() and today.opening + today.delivered() <= 60_000
    flock.record(age, Day { loads: today.loads })
  }

  expect outlook_on(flock, weekday + 49).leftover() < 500
  expect flock.latest_feed() == Feed.withdrawal
}

test "a grower who books each suggestion on its last day to order is never short" (
  placed: HouseSize,
  weekday: DayOfWeek,
  notice: Notice,
) {
  set_time_limit(120s)
  var flock =
    Flock(Setup { ..Setup.typical("Any", date_of(weekday)), placed, opening_feed: 5000, notice })
  for age in -notice..49 {
    today = date_of(weekday + age)
    outlook = Outlook.of(flock, today)
    expect outlook.first_dry_day() is none and outlook.leftover() < 500
    expect outlook.plan.all(day => day.opening + day.delivered() <= 60_000)
    expect outlook.late_for_withdrawal(flock) == 0
      and early_feed.find_all(flock, outlook, age) == []

    due = outlook.loads_on(age + notice)
    if not due.is_empty() { flock.book(date_of(weekday + age + notice), due, today) }
    if age >= 0 {
      flock.record(age, Day { loads: bookings.unfilled_on(flock, today) })
    }
  }

  expect outlook_on(flock, weekday + 49).leftover() < 500
}

type Steps = Int where 1 <= it <= 96

test "a grower who books each load that the mill will send is fed, and left no more, as planned" (
  placed: HouseSize,
  weekday: DayOfWeek,
  notice: Notice,
  steps: Steps,
) {
  set_time_limit(120s)
  smallest_load = 500 * steps
  typical = Setup.typical("Any", date_of(weekday))
  var flock = Flock(Setup { ..typical, placed, opening_feed: 5000, notice, smallest_load })
  first = outlook_on(flock, weekday - notice)
  expect smallest_load > 30_000 or first.first_dry_day() is none
  for age in -notice..(first.first_dry_day() else 49) {
    today = date_of(weekday + age)
    outlook = Outlook.of(flock, today)
    expect outlook.first_dry_day() == first.first_dry_day()
    expect outlook.suggestions().all(day => day.delivered() >= smallest_load)
    expect outlook.plan.all(day => day.opening + day.delivered() <= 60_000)
    expect outlook.leftover() <= first.leftover() and outlook.late_for_withdrawal(flock) == 0
    expect early_feed.find_all(flock, outlook, age) == []

    due = outlook.loads_on(age + notice)
    if not due.is_empty() { flock.book(date_of(weekday + age + notice), due, today) }
    if age >= 0 {
      flock.record(age, Day { loads: bookings.unfilled_on(flock, today) })
    }
  }
}

test "a suggestion that can't give anything up alone does so along with the earlier ones" {
  (placed, weekday, age, level, smallest_load, left) =
    each((19_105, 1, 20, 7021, 43_500, 20_994), (29_632, 4, 28, 17_215, 34_000, 499))
  setup = Setup { ..Setup.typical("Any", date_of(weekday)), placed, smallest_load }
  days = [(0, delivery(:starter, 60_000)), (age - 1, Day { bin_reading: level })]
  outlook = outlook_on(logged(days, setup: setup), weekday + age)
  expect outlook.suggestions().all(day => day.delivered() == smallest_load)
  expect outlook.first_dry_day() is none and outlook.leftover() == left
}

test "booking some of the suggestions, in any order, never calls for a warning" (
  placed: HouseSize,
  weekday: DayOfWeek,
  picks: List<Age>,
) {
  today = date_of(weekday)
  var flock = Flock(Setup { ..Setup.typical("Any", today), placed, opening_feed: 5000 })
  for pick in picks {
    suggestions = Outlook.of(flock, today).suggestions()
    if suggestions.is_empty() { break }
    day = suggestions[pick % suggestions.size]
    flock.book(flock.setup.date_at(day.need.age), day.loads, today)

    outlook = Outlook.of(flock, today)
    expect outlook.first_dry_day() is none and outlook.leftover() < 500
    expect outlook.overflows(60_000) == [] and outlook.late_for_withdrawal(flock) == 0
    expect early_feed.find_all(flock, outlook, 0) == []
  }
}

type FedDay = Int where 0 <= it <= 19
type Binful = Int where 1 <= it <= 10_000

test "saving a delivery that fits never lessens the warning of earlier feed, or holds it back" (
  past: List<(FedDay, Feed, Binful, Binful?)>,
  today: FedDay,
  feed: Feed,
  amount: Binful,
  level: Binful?,
) {
  var flock = logged([])
  for (age, kind, came, bin_reading) in past {
    if age >= today { continue }
    flock.record(age, Day { ..delivery(kind, came), bin_reading }) catch _ { continue }
  }

  before = outlook_on(flock, today)
  if before.overfull_day(flock) is not none or before.stock >= 10_000 { return }
  late = before.late_for_withdrawal(flock)

  // Before the withdrawal days, a level may rightly show that the earlier feed will be gone.
  page = delivery(feed, min(amount, 10_000 - before.stock))
  bin_reading = if today >= 17 { level } else { none }
  flock.record(today, Day { ..page, bin_reading }) catch _ { return }
  after = outlook_on(flock, today)
  expect after.late_for_withdrawal(flock) >= late and after.overfull_day(flock) is none
}

test "any log that's accepted has an outlook, however odd its figures" (
  pages: List<(Age, Entry)>,
  placed: FlockSize,
  pickup_age: PickupAge,
  bin_space: Volume,
  truck: Volume,
  intake: Intake,
  today: Age,
  steps: Steps?,
) {
  smallest_load = min(500 * (steps else 0), truck / 500 * 500)
  target = Target { weeks: List.filled(11, Week { weight: Weight.units(intake), intake }) }
  var flock =
    Flock(Setup { ..plain_setup(), placed, pickup_age, bin_space, truck, smallest_load, target })
  for (age, entry) in pages {
    flock.record(age, entry.day()) catch _ { continue }
  }

  outlook = outlook_on(flock, today)
  expect 0 <= outlook.pickup_birds <= flock.live()
  expect outlook.plan.all(day => day.delivered() % 500 == 0)
  expect early_feed.find_all(flock, outlook, today).all(early => early.feed is not :starter)
}

test "the plan opens at the log's last level, and has each day up to pickup with its own feed" {
  outlook =
    outlook_on(logged([(13, Day { bin_reading: 5000 }), (14, delivery(:finisher, 3000))]), 15)
  expect outlook.levels[13..] == [5000, 6000] and outlook.stock == 6000
  expect outlook.plan.map(day => "{day.need.age} {day.need.feed.name} {day.opening}") == [
    "15 finisher 6000",
    "16 finisher 4000",
    "17 withdrawal 2000",
    "18 withdrawal 4000",
    "19 withdrawal 2000",
  ]
  expect outlook.loads_on(17) == [Load { feed: :withdrawal, pounds: 4000 }]
}

test "day-old chicks get Starter first" {
  outlook = outlook_on(Flock(Setup { ..plain_setup(), opening_feed: 0 }), 0)
  expect outlook.loads_on(0) == [Load { feed: :starter, pounds: 8000 }]
  expect Feed.all.map(feed => outlook.to_order_of(feed)) == [12_000, 12_000, 8000, 8000]
}

test "the largest figures that a book can hold have an outlook" {
  setup = Setup {
    ..plain_setup(),
    placed: 200_000,
    pickup_age: 70,
    bin_space: each(1000, 1_000_000),
    opening_feed: 1_000_000,
    truck: 1_000_000,
    target: Target { weeks: List.filled(11, Week { weight: 0.01, intake: 2000 }) },
  }

  today = each(0, 35, 71)
  page = Day { ..delivery(:starter, 1_000_000), sample: 20.00 }
  outlook = outlook_on(logged(List.filled_by(today, age => (age, page)), setup: setup), today)
  expect outlook.levels.size == today and outlook.pickup_birds == 200_000
}

type Percent = Int where 80 <= it <= 120
data Checks { is_read: Bool, is_weighed: Bool }
type CheckedDays = List<(FedDay, Checks)> where it.size <= 8

test "birds that weigh and eat alike are fed between what the samples say and the truth" (
  pace: Percent,
  checks: CheckedDays,
) {
  setup = Setup { ..plain_setup(), pickup_age: 25, bin_space: 60_000, opening_feed: 60_000 }
  var flock = Flock(setup)
  for (age, done) in checks {
    flock.record(age, Day {
      bin_reading: if done.is_read { 60_000 - 20 * pace * (age + 1) } else { none },
      sample: if done.is_weighed { Weight.units((100 + 10 * age) * pace / 100) } else { none },
    })
  }

  // A sample is rounded down by as much as 1%, which is 20 lb a day.
  eats = outlook_on(flock, 20).plan[0].need.eats
  by_samples = 2 * growth.bend_at(flock, 20)
  expect min(by_samples, 20 * pace) - 20 <= eats <= max(by_samples, 20 * pace) + 20
}
