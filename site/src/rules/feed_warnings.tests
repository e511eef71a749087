import ./day { Day }
import ./examples { date_of, delivery, load_of, logged, outlook_on, plain_setup }
import ./setup { Setup }

fn found_on(flock: Flock, age: Int) -> FeedWarnings {
  FeedWarnings.of(flock, outlook_on(flock, age), age)
}

// The birds eat 2,000 lb a day from Monday, and the bins hold 10,000 lb.
test "a dry day is put down to the first cause that applies" {
  late_mill = Setup { ..plain_setup(), opening_feed: 3000, mill_days: [:thursday] }
  expect found_on(logged([], setup: late_mill), -1).shortage
    == :runs_dry(1, false, :too_little_starter)
  expect found_on(logged([], setup: late_mill), 0).shortage == :runs_dry(1, false, :mill_days)

  var booked = logged([], setup: late_mill)
  booked.book(date_of(4), load_of(:starter, 500), date_of(0))
  expect found_on(booked, 0).shortage == :runs_dry(1, false, :bookings)
  booked.change_setup(Setup { ..late_mill, notice: 2 })
  expect found_on(booked, 0).shortage == :runs_dry(1, true, :notice)

  tight = Setup { ..late_mill, mill_days: [:monday], smallest_load: 8000 }
  expect found_on(logged([], setup: tight), 0).shortage
    == :runs_dry(1, false, :smallest_load(0, false))
}

test "an overfull log holds back the warnings of too much feed, until it's corrected" {
  var flock = logged([(15, Day { bin_reading: 9000 }), (16, delivery(:finisher, 4000))])
  flock.book(date_of(18), load_of(:withdrawal, 5000), date_of(17))
  expect found_on(flock, 17)
    == FeedWarnings { shortage: none, disagreement: none, overfull_day: 16 }

  flock.record(16, delivery(:finisher, 3000))
  expect found_on(flock, 17) == FeedWarnings {
    shortage: none,
    disagreement: none,
    overflows: [Overflow { age: 18, pounds: 3000 }],
    medicated: MedicatedFeed { pounds: 10_000, booking: none },
    leftover: Leftover { pounds: 9000, cause: :booking(18, none) },
  }
}
