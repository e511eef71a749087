import test_tabs { BrowserTab, css }
import ../pages {
  booked_for_thursday, deliveries, figures, house_on_day, line, open_with, placed_days_ago,
  ten_day_flock, typical_house, with_booking,
}
import ../rules/day { Day }
import ../rules/examples { delivery, logged }
import ../rules/setup { Setup, Weekday }

with test_tabs

// Finisher is for days up to 15, which take 11,556 lb. The bins have 5,000 lb of that.
test "each delivery is listed beside the space that's expected for it" {
  tab = open_with([ten_day_flock()], address: "/feed")
  expect deliveries(tab) == [
    "Tue, Mar 2 | 11 | Finisher | 6,000 | 6,926 | Suggested",
    "Fri, Mar 5 | 14 | 500 lb Finisher + 5,500 lb Withdrawal | 6,000 | 6,704 | Suggested",
    "Mon, Mar 8 | 17 | Withdrawal | 2,500 | 6,482 | Suggested",
  ]
}

test "with a notice, nothing is suggested sooner, and each suggestion has its last day to order" {
  (level, notice, expected) = each(
    (45_000, 3, "Thu, Mar 4 Order by Mon, Mar 1 | 45 | Withdrawal | 34,000 | 47,904 | Suggested"),
    (45_000, 2, "Thu, Mar 4 Order by Tue, Mar 2 | 45 | Withdrawal | 34,000 | 47,904 | Suggested"),
    (15_000, 3, "Thu, Mar 4 Order by Mon, Mar 1 | 45 | Withdrawal | 46,000 | 60,000 | Suggested"),
  )
  tab = open_with([house_on_day(42, :withdrawal, level, notice: notice)], address: "/feed")
  expect deliveries(tab) == [expected]
}

test "the order can be copied for the mill" {
  tab = open_with([ten_day_flock()], address: "/feed")
  tab.click("Copy for the mill")
  expect tab.copied()?.lines() == [
    "Feed order for Plain",
    "Tue, Mar 2: 6,000 lb Finisher",
    "Fri, Mar 5: 500 lb Finisher + 5,500 lb Withdrawal",
    "Mon, Mar 8: 2,500 lb Withdrawal",
  ]
}

test "each feed has its days, what has come and what's to come" {
  tab = open_with([ten_day_flock()], address: "/feed")
  expect tab.texts(css(".totals span, .totals small")).chunks(4).map(it => it.join(" | ")) == [
    "Starter | Days 0 to 5 | 12,000 lb delivered | 0 lb to order",
    "Grower | Days 6 to 11 | 7,000 lb delivered | 0 lb to order",
    "Finisher | Days 12 to 16 | 0 lb delivered | 6,500 lb to order",
    "Withdrawal | Days 17 to 19 | 0 lb delivered | 8,000 lb to order",
  ]
}

test "with nothing to order, there's nothing to copy" {
  tab = open_with([Flock(placed_days_ago(20))], address: "/feed")
  expect tab.is_visible("There's no more to order.") and tab.is_disabled("Copy for the mill")
}

test "bins that need a truck every day have every delivery listed" {
  setup = Setup {
    ..placed_days_ago(0),
    pickup_age: 70,
    bin_space: 2000,
    opening_feed: 0,
    mill_days: Weekday.all,
  }

  expect open_with([Flock(setup)], address: "/feed").count(css(".deliveries tbody tr")) == 70
}

// Days 38 to 40 need 30,528 lb, and day 41 needs 10,608 lb. Withdrawal is due on day 42.
fn open_on_day_38(level: Int) -> BrowserTab {
  last_night = Day { ..delivery(:finisher, 42_000), bin_reading: level }
  open_with([logged([(37, last_night)], setup: typical_house(38))], address: "/feed")
}

test "Finisher is ordered to run out a day early, and the program's days don't move" {
  tab = open_on_day_38(15_000)
  expect deliveries(tab)[0]
    == "Mon, Mar 1 | 38 | 15,500 lb Finisher + 26,500 lb Withdrawal | 42,000 | 45,000 | Suggested"
  expect tab.is_visible("Days 29 to 41") and tab.is_visible("Days 42 to 48")
}

test "the warning of earlier feed still counts from the first withdrawal day" {
  expect open_on_day_38(41_000).texts(css(".notice strong")) == []
  expect open_on_day_38(42_000).texts(css(".notice strong"))
    == ["About 864 lb of earlier feed will run into the withdrawal days."]
}

// The Grower for day 12 is out of order with today's delivery.
fn with_two_bookings() -> Flock {
  var flock = with_booking(with_booking(ten_day_flock(), 2, :grower, 900), 5, :withdrawal, 4100)
  flock.record(10, delivery(:finisher, 3000)) catch _ { panic("it was refused") }
  flock
}

test "bookings and suggestions are listed together by date, and told apart" {
  tab = open_with([with_two_bookings()], address: "/feed")
  expect deliveries(tab) == [
    "Wed, Mar 3 | 12 | Grower | 900 |  | Set aside",
    "Thu, Mar 4 | 13 | 3,500 lb Finisher + 2,500 lb Withdrawal | 6,000 | 7,778 | Suggested",
    "Sat, Mar 6 | 15 | Withdrawal | 4,100 | 5,630 | Booked",
    "Tue, Mar 9 | 18 | Withdrawal | 1,500 | 7,308 | Suggested",
  ]
}

test "what's still to order leaves the bookings out, and the totals give them apart" {
  tab = open_with([with_two_bookings()], address: "/feed")
  expect figures(tab)[2] == "Still to order | 7,500 lb | In 2 deliveries"
  tab.click("Copy for the mill")
  expect tab.copied()?.lines() == [
    "Feed order for Plain",
    "Thu, Mar 4: 3,500 lb Finisher + 2,500 lb Withdrawal",
    "Tue, Mar 9: 1,500 lb Withdrawal",
  ]
  expect tab.texts(css(".totals .amounts > *"))[2..] == [
    "7,000 lb delivered",
    "0 lb to order",
    "3,000 lb delivered",
    "3,500 lb to order",
    "0 lb delivered",
    "4,100 lb booked",
    "4,000 lb to order",
  ]
}

test "the chart and the next delivery include a booking, and there's nothing to copy" {
  tab = open_with([booked_for_thursday()], address: "/feed")
  expect line(tab, "Planned")[3..5] == ["45,-12096", "45,-46096"]
  expect tab.is_disabled("Copy for the mill")
  tab.click("Today")
  expect figures(tab)[3] == "Next delivery | Thu, Mar 4 | 34,000 lb Withdrawal, booked"
}
