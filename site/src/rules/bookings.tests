import ./day { Day }
import ./examples { date_of, delivery, load_of, logged, plain_setup }
import ./flock { Pickup, Refusal }
import ./outlook { Outlook }
import ./setup { Setup }

// Today is day 10. Grower has come, and Finisher is booked for day 13.
const today = date_of(10)

fn booked_flock() -> Flock {
  var flock = logged([(5, delivery(:grower, 7000))])
  flock.book(date_of(13), load_of(:finisher, 4321), today) catch _ { panic("it was refused") }
  flock
}

fn counted_days(flock: Flock, on: Date = today) -> List<Int> {
  days = counted(flock, on)
  List.filled_by(days.size, age => age).filter(age => not days[age].is_empty())
}

fn reasons(flock: Flock, on: Date = today) -> List<Obstacle> {
  set_aside(flock, on).map(it => it.why)
}

test "any day from today until the day before pickup can be booked, even if the mill is closed" {
  var flock = logged([(10, Day { dead: 3 })], setup: Setup { ..plain_setup(), notice: 7 })
  for age in [19, 10, 13] { flock.book(date_of(age), load_of(:grower, 1), today) }
  expect counted_days(flock) == [10, 13, 19] and reasons(flock) == []
}

test "a booking is refused with its reason, and changes nothing" {
  both = load_of(:grower, 500) + load_of(:withdrawal, 500)
  (age, loads, refusal) = each(
    (11, List<Load>(), Refusal.no_feed),
    (9, load_of(:grower, 500), Refusal.would_not_count(:gone_by)),
    (20, load_of(:withdrawal, 500), Refusal.would_not_count(:not_before_pickup)),
    (13, load_of(:finisher, 500), Refusal.day_is_booked),
    (11, load_of(:starter, 500), Refusal.would_not_count(:behind_the_log(:grower))),
    (12, both, Refusal.would_not_count(:out_of_order_with(date_of(13)))),
    (14, both, Refusal.would_not_count(:out_of_order_with(date_of(13)))),
  )
  var flock = booked_flock(), refused: Refusal? = none
  flock.book(date_of(age), loads, today) catch why { refused = why }
  expect refused == refusal and flock == booked_flock()
}

test "a day with a delivery or a bin level can't be booked, nor one before the chicks come" {
  grower = load_of(:grower, 500)
  var delivered = logged([(10, delivery(:grower, 1))])
  var read = logged([(10, Day { bin_reading: 0 })])
  expect delivered.book(today, grower, today) fails :would_not_count(:filled)
  expect read.book(today, grower, today) fails :would_not_count(:has_bin_level)
  var unplaced = logged([])
  expect unplaced.book(date_of(-1), grower, date_of(-3)) fails :would_not_count(:before_placement)
  unplaced.book(date_of(0), grower, date_of(-3))
}

test "a booking that's changed or moved isn't in its own way, and can be canceled" {
  var flock = booked_flock()
  flock.book(date_of(13), load_of(:withdrawal, 900), today, replacing: date_of(13))
  flock.book(date_of(15), load_of(:grower, 800), today, replacing: date_of(13))
  expect counted_days(flock) == [15] and counted(flock, today)[15] == load_of(:grower, 800)
  flock.cancel_booking(date_of(15))
  expect flock.bookings.is_empty()
}

test "a booking that has been logged or canceled meanwhile can't be moved" {
  var flock = booked_flock()
  if each(false, true) {
    flock.cancel_booking(date_of(13))
  } else {
    flock.record(13, delivery(:finisher, 1))
  }

  expect flock.book(
    date_of(15),
    load_of(:finisher, 4321),
    date_of(13),
    replacing: date_of(13),
  ) fails :no_such_booking
}

test "a booking is filled just while its own day has a delivery, of any feed or size" {
  var flock = booked_flock()
  flock.record(12, delivery(:grower, 4321))
  expect counted_days(flock, on: date_of(13)) == [13]
  flock.record(13, delivery(:grower, 1))
  expect counted_days(flock, on: date_of(13)) == [] and reasons(flock, on: date_of(15)) == []
  flock.record(13, Day { dead: 2 })
  expect counted_days(flock, on: date_of(13)) == [13]
}

test "a booking is set aside by the date, the log or the setup, and refuses none of them" {
  var flock = booked_flock(), on = today
  why: Obstacle = each(
    Obstacle.gone_by,
    Obstacle.has_bin_level,
    Obstacle.behind_the_log(:withdrawal),
    Obstacle.not_before_pickup,
    Obstacle.before_placement,
  )
  match why {
    :gone_by => on = date_of(14)
    :has_bin_level => flock.record(13, Day { bin_reading: 2000 })
    :behind_the_log(feed) => flock.record(10, delivery(feed, 500))
    :not_before_pickup => flock.change_setup(Setup { ..plain_setup(), pickup_age: 13 })
    else => flock.change_setup(plain_setup(placed_on: date_of(14)))
  }

  expect counted_days(flock, on: on) == [] and reasons(flock, on: on) == [why]
  expect flock.bookings == booked_flock().bookings
}

test "a booking keeps its date when the placement moves" {
  var flock = booked_flock()
  flock.change_setup(plain_setup(placed_on: date_of(2)))
  expect counted_days(flock) == [11]
}

test "one that's set aside keeps its day, but others needn't be in order with it" {
  var flock = booked_flock()
  flock.change_setup(Setup { ..plain_setup(), pickup_age: 13 })
  flock.book(date_of(11), load_of(:withdrawal, 500), today)
  flock.change_setup(plain_setup())
  expect counted_days(flock) == [11] and reasons(flock) == [:out_of_order_with(date_of(11))]
  expect flock.book(date_of(13), load_of(:withdrawal, 500), today) fails :day_is_booked
  flock.cancel_booking(date_of(11))
  expect counted_days(flock) == [13] and reasons(flock) == []
}

test "a closed flock's bookings don't count and aren't queried, until it's reopened" {
  var flock = booked_flock()
  flock.close(10, Pickup { weight: 2.00, leftover: 0 })
  expect counted_days(flock) == [] and reasons(flock) == []
  flock.reopen()
  expect reasons(flock) == [:not_before_pickup]
}

test "a booking before a day that's logged has gone by, even if the clock has been set back" {
  var flock = booked_flock()
  flock.record(14, Day { dead: 1 })
  expect counted_days(flock) == [] and reasons(flock) == [:gone_by]
}

type Soon = Int where 1 <= it <= 8

type Step =
  | book(Soon, Feed)
  | move(Soon, Soon, Feed)
  | cancel(Soon)
  | deliver(Soon, Feed)
  | read_bins(Soon)
  | erase(Soon)
  | move_pickup(Soon)
  | move_placement(Soon)
  | set_clock(Soon)

test "whatever happens, each booking is logged, planned or warned of, and just one of those" (
  steps: List<Step>,
) {
  var flock = logged([]), now = date_of(0)
  for step in steps {
    match step {
      :book(day, feed) => flock.book(date_of(day), load_of(feed, 700), now)
      :move(from, to, feed) =>
        flock.book(date_of(to), load_of(feed, 900), now, replacing: date_of(from))
      :cancel(day) => flock.cancel_booking(date_of(day))
      :deliver(age, feed) => flock.record(age, delivery(feed, 500))
      :read_bins(age) => flock.record(age, Day { bin_reading: 3000 })
      :erase(age) => flock.erase(age)
      :move_pickup(age) => flock.change_setup(Setup { ..flock.setup, pickup_age: age })
      :move_placement(day) =>
        flock.change_setup(Setup { ..flock.setup, placed_on: date_of(day - 4) })
      :set_clock(day) => now = date_of(day - 3)
    } catch _ {
      continue
    }

    planned = Outlook.of(flock, now).plan.filter(day => day.is_booked())
    expect planned.all(day => flock.bookings.has(flock.setup.date_at(day.need.age)))
    for date, loads in flock.bookings {
      age = flock.setup.age_on(date)
      in_log = if age >= 0 and (flock.days[age]?.delivered() else 0) > 0 { 1 } else { 0 }
      in_plan = planned.count(day => day.need.age == age and day.need.booked == loads)
      expect in_log + in_plan + set_aside(flock, now).count(it => it.date == date) == 1
    }
  }
}
