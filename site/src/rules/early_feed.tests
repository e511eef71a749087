import ./day { Day }
import ./examples { date_of, delivery, load_of, logged, outlook_on, plain_setup }
import ./feed { Load }
import ./setup { Setup, Weekday }

fn queried(flock: Flock, today: Int) -> List<Text> {
  found = find_all(flock, outlook_on(flock, today), today)
  found.filter_map(it => it.first_logged.map(age => "{it.feed.name} {age}"))
}

fn queried_bookings(flock: Flock, today: Int) -> List<Text> {
  found = find_all(flock, outlook_on(flock, today), today)
  found.filter_map(it => it.booked.map(age => "{it.feed.name} {age}"))
}

test "a feed is still queried once its load is gone, since the plan goes on ordering it" {
  setup = Setup { ..plain_setup(), mill_days: Weekday.all }
  flock = logged([(1, delivery(:withdrawal, 500)), (3, delivery(:withdrawal, 500))], setup: setup)
  expect queried(flock, 13) == ["withdrawal 1"] and queried(flock, 14) == []
}

test "each feed that's too early is named, until the birds have eaten the last of it" {
  flock = logged([(1, delivery(:finisher, 2000)), (2, delivery(:withdrawal, 2000))])
  expect queried(flock, 4) == ["finisher 1", "withdrawal 2"]
  expect queried(flock, 5) == ["withdrawal 2"]
}

test "a feed that the program never calls for is queried too" {
  setup = Setup { ..plain_setup(), withdrawal_days: 0 }
  expect queried(logged([(2, delivery(:withdrawal, 2000))], setup: setup), 3) == ["withdrawal 2"]
}

test "a bin level that's above the estimate doesn't hide what they ate today" {
  flock = logged([(10, delivery(:withdrawal, 9000)), (13, Day { bin_reading: 8000 })])
  expect queried(flock, 13) == ["withdrawal 10"]
}

test "nothing is queried before the chicks come, or after they should have left" {
  expect queried(logged([]), -3) == []
  expect queried(logged([(2, delivery(:withdrawal, 2000))]), each(20, 21, 9000)) == []
}

type FedDay = Int where 0 <= it <= 19
type Sacks = Int where 1 <= it <= 16

test "the feeds that are queried are those that a line of sacks would bring out too early or late" (
  trucks: List<(FedDay, Feed, Sacks)>,
  booked: List<(FedDay, Feed, Sacks)>,
  today: FedDay,
) {
  var flock = logged([])
  for (age, feed, sacks) in trucks {
    flock.record(min(age, today), delivery(feed, 500 * sacks)) catch _ { continue }
  }

  for (age, feed, sacks) in booked {
    flock.book(date_of(age), load_of(feed, 500 * sacks), date_of(today)) catch _ { continue }
  }

  // A sack has 500 lb, and the birds eat the four oldest each day. It's marked if it came with its
  // feed's first booking, or after that.
  outlook = outlook_on(flock, today)
  var line = List.filled(16, (Feed.starter, false)), late_sacks = 0
  var early = Set<Feed>(), first_days = Map<Feed, Int>()
  var early_booked = Set<Feed>(), first_bookings = Map<Feed, Int>()
  for age in 0..20 {
    came = flock.days[age]?.loads else []
    on_order: List<Load> = flock.bookings.get(date_of(age)) else []
    for load in came { _ = first_days.get_or_insert(load.feed, age) }
    for load in on_order { _ = first_bookings.get_or_insert(load.feed, age) }
    if age == max(17, today) { late_sacks = line.count(sack => sack.0 != :withdrawal) }

    for load in came + on_order + outlook.loads_on(age) {
      line.append(List.filled(load.pounds / 500, (load.feed, first_bookings.has(load.feed))))
      if age >= 17 and load.feed != :withdrawal { late_sacks += load.pounds / 500 }
    }

    for _ in 0..min(4, line.size) {
      (feed, is_marked) = line.remove(0)
      if age >= today and [0, 6, 12, 17][Int(feed)] - age > 3 {
        early.add(feed)
        if is_marked { early_booked.add(feed) }
      }
    }
  }

  expect queried(flock, today) == named(first_days, early)
  expect queried_bookings(flock, today) == named(first_bookings, early_booked)
  expect outlook.late_for_withdrawal(flock) == 500 * late_sacks
}

fn named(first_days: Map<Feed, Int>, early: Set<Feed>) -> List<Text> {
  first_days.filter((feed, _) => early.has(feed)).map((feed, age) => "{feed.name} {age}")
}
