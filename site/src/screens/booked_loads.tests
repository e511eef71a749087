// What becomes of a booking once it's made.
import test_tabs { BrowserTab, css, wait }
import ../pages {
  alerts, booked_for_thursday, deliveries, delivery_rows, figure, house_on_day, level_field,
  open_with, typical_house, warnings, with_booking,
}
import ../rules/day { Day }
import ../rules/examples { delivery, logged }
import ../rules/flock { Flock }
import ../rules/setup { Setup }

with test_tabs

test "once a booked load is logged only the log counts, and erasing the page brings it back" {
  tab = open_with([with_booking(house_on_day(42, :withdrawal, 15_000), 0, :withdrawal, 34_000)])
  expect tab.is_visible("Booked: 34,000 lb Withdrawal")
  tab.click("It came")
  expect tab.value("Withdrawal") == "34000"
  tab.type("Withdrawal", "33,640")
  tab.click("Save day 42")
  expect not tab.is_visible("It came") and warnings(tab) == []
  expect figure(tab, "Tomorrow, first thing") == "37,816 lb"
  expect delivery_rows(tab).all(row => row.status == "Suggested")
  expect not tab.has_text(css(".totals"), "booked")

  tab.click("Today")
  tab.click("Erase")
  tab.click("Erase it")
  tab.click("Feed")
  expect deliveries(tab)[0] == "Mon, Mar 1 | 42 | Withdrawal | 34,000 | 45,000 | Booked"
}

fn missed_on_saturday() -> Flock {
  days = [(37, delivery(:withdrawal, 30_000)), (39, Day { bin_reading: 25_000 })]
  with_booking(logged(days, setup: typical_house(42)), -2, :withdrawal, 34_000)
}

test "a booking that has gone by unlogged counts for nothing, until it's moved" {
  tab = open_with([missed_on_saturday()])
  expect warnings(tab) == ["The load booked for Sat, Feb 27 hasn't been logged."]
  expect figure(tab, "Today, first thing") == "4,000 lb"
  expect deliveries(tab)[..2] == [
    "Sat, Feb 27 | 40 | Withdrawal | 34,000 |  | Set aside",
    "Mon, Mar 1 | 42 | Withdrawal | 48,000 | 56,000 | Suggested",
  ]
  tab.click("Change Sat, Feb 27")
  tab.type("Arrives on", "2027-03-01")
  tab.click("Save the booking")
  expect warnings(tab) == []
  expect deliveries(tab).filter(row => row.starts_with("Mon"))
    == ["Mon, Mar 1 | 42 | Withdrawal | 34,000 | 56,000 | Booked"]
}

test "a booking that has gone by can be logged on its own day, or canceled" {
  tab = open_with([missed_on_saturday()], address: "/feed")
  is_logged = each(false, true)
  presses = if is_logged {
    "Open day 40; It came; Save day 40"
  } else {
    "Cancel Sat, Feb 27; Cancel it"
  }

  for button in presses.split_text("; ") { tab.click(button) }
  expect warnings(tab) == []
  expect figure(tab, "Today, first thing") == if is_logged { "38,000 lb" } else { "4,000 lb" }
}

test "today's booking is set aside by a bin level, or at midnight" {
  tab = open_with([with_booking(house_on_day(42, :withdrawal, 25_000), 0, :withdrawal, 30_000)])
  is_read = each(false, true)
  if is_read {
    tab.type(level_field, "14,000")
    tab.click("Save day 42")
  } else {
    wait(16h)
  }

  expect warnings(tab) == ["The load booked for Mon, Mar 1 hasn't been logged."]
  expect tab.has_text(css(".notice"), if is_read { "has a bin level" } else { "has gone by" })
}

test "a pickup that's moved before a booking sets it aside, until it's moved back" {
  tab = open_with([booked_for_thursday(level: 40_000)])
  for (pickup, status) in [("45", "Set aside"), ("49", "Booked")] {
    tab.visit("/setup")
    tab.type("Pickup age (days)", pickup)
    tab.click("Save the setup")
    expect warnings(tab).has("The load booked for Thu, Mar 4 is set aside.") == (pickup == "45")
    expect tab.has_text(css("main"), "on or after the pickup") == (pickup == "45")
    expect delivery_rows(tab)[0].status == status
  }
}

test "a delivery that's out of order with a booking is accepted, and sets it aside" {
  tab = open_with([with_booking(house_on_day(24, :grower, 30_000), 4, :finisher, 30_000)])
  tab.type("Withdrawal", "5,000")
  tab.click("Save day 24")
  expect warnings(tab).has("The load booked for Fri, Mar 5 is set aside.")
  expect tab.has_text(css("main"), "It's out of order with the Withdrawal in the log.")
  expect not tab.has_text(css(".totals"), "booked")
}

test "a pickup is recorded despite a booking, and then nothing is said of it" {
  tab = open_with([booked_for_thursday()])
  tab.click("Record pickup")
  tab.type("Average weight (lb)", "6")
  tab.type("Feed left in the bins (lb)", "8,000")
  tab.click("Close the flock")
  expect figure(tab, "Feed used") == "52,000 lb" and warnings(tab) == []
}

fn names(tab: BrowserTab, day: Str) -> List<Bool> {
  tab.texts(css(".notice")).map(text => text.ends_with("change the booking for {day}."))
}

test "a booking keeps its size when the level is corrected, and the warnings name it" {
  tab = open_with([booked_for_thursday()])
  corrections: List<(Text, List<Text>)> = [
    ("50,000", ["About 5,208 lb of feed will be left over."]),
    ("58,904", ["About 14,112 lb of feed will be left over."]),
    (
      "60,000",
      [
        "The load booked for Thu, Mar 4 is 1,096 lb too big.",
        "About 15,208 lb of feed will be left over.",
      ],
    ),
    ("40,000", []),
  ]
  for (level, expected) in corrections {
    tab.visit("/?day=41")
    tab.type(level_field, level)
    tab.click("Save day 41")
    expect warnings(tab) == expected and not names(tab, "Thu, Mar 4").has(false)
    expect deliveries(tab)[0].starts_with("Thu, Mar 4 | 45 | Withdrawal | 34,000")
  }

  expect deliveries(tab)[1..]
    == ["Sat, Mar 6 Order by Wed, Mar 3 | 47 | Withdrawal | 5,000 | 41,560 | Suggested"]
}

test "booked Finisher that will run into the withdrawal days is named, until it's changed" {
  tab = open_with([with_booking(house_on_day(38, :finisher, 15_000), 0, :finisher, 30_000)])
  expect warnings(tab) == ["About 3,864 lb of earlier feed will run into the withdrawal days."]
  expect names(tab, "Mon, Mar 1") == [true]
  expect tab.texts(css(".deliveries tr:has(.suggested) .feed-name")) == ["Withdrawal", "Withdrawal"]
  tab.click("Change Mon, Mar 1")
  tab.type("Finisher", "15,500")
  tab.type("Withdrawal", "26,500")
  tab.click("Save the booking")
  expect warnings(tab) == []
}

test "each warning names its own booking, and a dry one says that a booking may be the cause" {
  late = with_booking(house_on_day(38, :finisher, 15_000), 4, :finisher, 2000)
  tab = open_with([with_booking(late, 9, :withdrawal, 30_000)])
  expect warnings(tab) == [
    "The bins will run dry on Wed, Mar 3.",
    "About 2,000 lb of earlier feed will run into the withdrawal days.",
    "About 7,032 lb of feed will be left over.",
  ]
  expect tab.has_text(css("main"), "No suggestion can cover it around what's booked.")
  expect names(tab, "Fri, Mar 5") == [false, true, false]
  expect names(tab, "Wed, Mar 10") == [false, false, true]
}

test "a booking that will be eaten too early is named" {
  tab = open_with([with_booking(house_on_day(24, :grower, 30_000), 4, :withdrawal, 30_000)])
  expect warnings(tab) == ["The Withdrawal booked for Fri, Mar 5 will be eaten too early."]
  expect names(tab, "Fri, Mar 5") == [true]
}

test "the largest load can be booked for every day, and each is listed and warned of" {
  set_time_limit(120s)
  var flock = Flock(Setup { ..typical_house(0), pickup_age: 70 })
  for day in 0..70 { flock = with_booking(flock, day, :starter, 1_000_000) }
  tab = open_with([flock], address: "/feed")
  expect tab.count(css(".deliveries tbody tr")) == 70
  expect alerts(tab).count(alert => alert.ends_with("too big.")) == 70
}
