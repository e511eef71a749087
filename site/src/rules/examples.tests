// Flocks for the tests, with figures that are easy to work with by hand.
import time { Date }
import ./book { Book }
import ./day { Day }
import ./feed { Feed, Load }
import ./flock { Flock }
import ./outlook { Outlook }
import ./setup { Setup }
import ./target { Target, Week, Weight }

// March 1, 2027 is a Monday.
pub const monday = Date { year: 2027, month: 3, day: 1 }

// A bird's target is 1 lb at placement and 0.1 lb more each day. It eats 0.2 lb a day throughout.
pub fn straight_target() -> Target {
  weeks = List.filled_by(11, i => Week { weight: Weight.units(100 + 70 * i), intake: 200 })
  Target { weeks }
}

// 10,000 birds eat 2,000 lb a day, so the bins hold five days' feed and a truck brings four.
pub fn plain_setup(name: Text = "Plain", placed_on: Date = monday) -> Setup {
  Setup {
    ..Setup.typical(name, placed_on),
    placed: 10_000,
    pickup_age: 20,
    bin_space: 10_000,
    opening_feed: 8000,
    truck: 8000,
    grower_from: 6,
    finisher_from: 12,
    withdrawal_days: 3,
    target: straight_target(),
  }
}

pub fn logged(days: [(Int, Day)], setup: Setup = plain_setup()) -> Flock {
  var flock = Flock(setup)
  for (age, day) in days {
    flock.record(age, day) catch _ { panic("the example breaks a rule") }
  }

  flock
}

pub fn delivery(feed: Feed, pounds: Int) -> Day { Day { loads: [Load { feed, pounds }] } }

// A day of a flock that's placed on `monday`.
pub fn date_of(age: Int) -> Date { Date.from_day_number(monday.day_number() + age) }

pub fn load_of(feed: Feed, pounds: Int) -> List<Load> { [Load { feed, pounds }] }

pub fn book_of(flocks: [Flock]) -> Book {
  var book = Book()
  for flock in flocks { _ = book.add(flock) }
  book
}

pub fn outlook_on(flock: Flock, age: Int) -> Outlook { Outlook.of(flock, date_of(age)) }
