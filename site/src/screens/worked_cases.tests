// README.md's example and the owner's cases, in the typical house with 20,000 lb at placement.
import test_tabs { css, open_tab }
import ../pages {
  alerts, deliveries, figure, figures, house_on_day, house_with, level_field, open_with, warnings,
  with_booking,
}
import ../rules/day { Day }
import ../rules/examples { delivery }
import ../rules/flock { Flock }
import ../rules/setup { Setup }

with test_tabs

// The mill delivers every day, so the figures are the same whatever day it's tried on.
test "the example in README.md runs as shown" {
  tab = open_tab("/")
  tab.click("Start your own flock")
  tab.type("Placed on", "2027-02-22")
  tab.type("Starter on hand (lb)", "20,000")
  tab.click("Sun")
  tab.type("Mill's notice (days)", "3")
  tab.click("Start the flock")
  expect tab.texts(css("h1")) == ["Flock 1, day 7 of 49"]

  tab.type("Dead", "20")
  tab.type("Water drunk (gal)", "420")
  tab.type("Sample weight (lb) Per bird. Target 0.44 lb", "0.46")
  tab.type(level_field, "9,000")
  tab.click("Save day 7")
  expect figure(tab, "Live birds") == "23,980" and figure(tab, "Pickup forecast") == "7.89 lb"
  expect figures(tab)[1] == "Weight on day 7 | 0.45 lb | 3.1% over target"
  expect alerts(tab) == ["Order 12,000 lb Starter + 36,000 lb Grower today."]

  tab.click("Feed")
  expect figures(tab) == [
    "Tomorrow, first thing | 9,000 lb | Lasts 3 full days",
    "Eating a day | 2,223 lb | Starter is due",
    "Still to order | 291,500 lb | In 7 deliveries",
    "Left at pickup | 339 lb | If the forecast holds",
  ]
  load = "10 | 12,000 lb Starter + 36,000 lb Grower | 48,000 | 55,691"
  expect deliveries(tab)[0] == "Thu, Mar 4 Order by Mon, Mar 1 | {load} | Suggested"

  tab.click("Book Thu, Mar 4")
  tab.click("Save the booking")
  expect deliveries(tab)[0] == "Thu, Mar 4 | {load} | Booked"
  expect figures(tab)[2] == "Still to order | 243,500 lb | In 6 deliveries"
  tab.click("Today")
  expect alerts(tab) == []
}

fn house_that_had(level: Int, age: Int, notice: Int = 0, smallest_load: Int = 0) -> Flock {
  var flock = house_on_day(age, :withdrawal, level)
  setup = Setup { ..flock.setup, opening_feed: 20_000, notice, smallest_load }
  flock.change_setup(setup) catch _ { panic("it was refused") }
  flock
}

test "a load that saves a truck is ordered today if the notice calls for it" {
  tab = open_with([house_that_had(44_000, 42, notice: 3, smallest_load: 24_000)])
  expect tab.texts(css(".notice")) == [
    "Order 35,000 lb Withdrawal today. It's for Thu, Mar 4, and the mill wants 3 days of notice. "
      + "Then book it on Feed.",
  ]
  expect warnings(tab) == []
  expect deliveries(tab)
    == ["Thu, Mar 4 Order by Mon, Mar 1 | 45 | Withdrawal | 35,000 | 48,904 | Suggested"]
  expect figure(tab, "Left at pickup") == "208 lb"
}

test "a dry day that's the notice's doing isn't put down to the smallest load" {
  tab = open_with([house_that_had(44_000, 42, notice: 4, smallest_load: 24_000)])
  expect warnings(tab, in_full: true) == [
    "The bins will run dry on Thu, Mar 4. That's inside the mill's notice, so call the mill now.",
  ]
  expect deliveries(tab)
    == ["Fri, Mar 5 Order by Mon, Mar 1 | 46 | Withdrawal | 35,000 | 60,000 | Suggested"]
  expect figure(tab, "Left at pickup") == "368 lb"
}

// The birds need 11,400 lb today, and 34,632 lb in all.
test "the days that the feed lasts are counted to the pound" {
  (level, lasts) = each(
    (34_632, "Lasts until pickup"),
    (34_631, "Lasts 2 full days"),
    (11_400, "Lasts 1 full day"),
    (11_399, "Less than a day's feed"),
  )
  tab = open_with([house_that_had(level, 46)], address: "/feed")
  expect figures(tab)[0] == "Today, first thing | {level.with_commas()} lb | {lasts}"
}

test "a pound too little calls for one step of feed, and just enough for none" {
  expect deliveries(open_with([house_that_had(34_632, 46)], address: "/feed")) == []
  expect deliveries(open_with([house_that_had(34_631, 46)], address: "/feed"))
    == ["Wed, Mar 3 | 48 | Withdrawal | 500 | 48,313 | Suggested"]
}

test "a booking that's too big for the bins and for the birds is named in both warnings" {
  tab = open_with([with_booking(house_that_had(60_000, 42), 1, :withdrawal, 20_000)])
  change_it = "Call the mill, and change the booking for Tue, Mar 2."
  expect warnings(tab, in_full: true) == [
    "The load booked for Tue, Mar 2 is 9,176 lb too big. "
      + "It won't fit the space that's expected that morning. {change_it}",
    "About 1,208 lb of feed will be left over. That counts what's booked. {change_it}",
  ]
}

test "the warning that the levels are off the log opens each level's page" {
  (address, age, level) = each(("/feed", 28, "20000"), ("/", 35, "30360"))
  flock = house_with(36, [
    (24, delivery(:grower, 48_000)),
    (28, Day { bin_reading: 20_000 }),
    (29, delivery(:finisher, 30_000)),
    (35, Day { bin_reading: 30_360 }),
  ])
  tab = open_with([flock], address: address)
  expect alerts(tab) == ["The bin levels of days 28 and 35 are 40,000 lb off the log."]
  tab.click("Open day {age}")
  expect tab.is_visible("Save day {age}")
  expect tab.value(level_field) == level
}

test "each of a booking's four feeds keeps to its own field, from the booking to the log" {
  typed = [("Starter", "1000"), ("Grower", "2000"), ("Finisher", "3000"), ("Withdrawal", "4000")]
  tab = open_with([house_with(10, [])], address: "/feed")
  tab.click("Book a load")
  for (feed, pounds) in typed { tab.type(feed, pounds) }
  tab.click("Save the booking")
  expect deliveries(tab).filter(row => row.ends_with("Booked")) == [
    "Mon, Mar 1 | 10 | 1,000 lb Starter + 2,000 lb Grower + 3,000 lb Finisher + 4,000 lb Withdrawal"
      + " | 10,000 | 54,544 | Booked",
  ]

  tab.click("Today")
  tab.click("It came")
  for (feed, pounds) in typed { expect tab.value(feed) == pounds }
  tab.click("Save day 10")
  tab.click("Feed")
  expect tab.texts(css(".totals .amounts span"))
    == ["21,000 lb delivered", "2,000 lb delivered", "3,000 lb delivered", "4,000 lb delivered"]
  expect figure(tab, "Tomorrow, first thing") == "12,816 lb"
  expect tab.is_visible("Estimated from the deliveries. Log a bin level to correct it.")
}
