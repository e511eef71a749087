import test_tabs { css, open_tab }
import ../pages { figures, open_with, placed_days_ago, ten_day_flock, typical_house }
import ../rules/flock { Flock, Pickup }
import ../rules/target { Target }

with test_tabs

test "her first flock takes the sample's place, and is kept" {
  tab = open_tab("/")
  tab.click("Start your own flock")
  tab.type("Name", "House 2")
  tab.type("Birds placed", "20,000")
  tab.type("Placed on", "2027-02-27")
  tab.type("Pickup age (days)", "42")
  tab.type("Starter on hand (lb)", "25000")
  tab.type("Weight on day 42", "6.5")
  tab.double_click("Start the flock")
  tab.reload()
  expect tab.texts(css("h1")) == ["House 2, day 2 of 42"]
  expect figures(tab)[2] == "Pickup forecast | 6.50 lb | 20,000 birds, 130,000 lb in all"
  expect not tab.is_visible("Start your own flock")
}

test "the next flock starts from this one's house, with empty bins" {
  tab = open_with([ten_day_flock()], address: "/new")
  expect tab.value("All bins hold (lb)") == "10000" and tab.value("Starter on hand (lb)") == "0"
  expect tab.value("Placed on") == "2027-03-01"
  tab.click("Start the flock")
  expect figures(tab)[3] == "Next delivery | Today | 8,000 lb Starter"
}

test "the mill's notice holds back the plan, and the next flock inherits it" {
  tab = open_with([ten_day_flock()], address: "/setup")
  expect tab.value("Mill's notice (days)") == "0"
  tab.type("Mill's notice (days)", "2")
  tab.click("Save the setup")
  expect figures(tab)[3].starts_with("Next delivery | Wed, Mar 3")
  tab.visit("/new")
  expect tab.value("Mill's notice (days)") == "2"
}

test "a smallest load up to a truck is kept, and the next flock inherits it" {
  tab = open_tab("/new")
  expect tab.value("Smallest load (lb)") == "0"
  (typed, kept) = each(("48,000", "48000"), ("12,000", "12000"))
  tab.type("Smallest load (lb)", typed)
  tab.click("Start the flock")
  tab.reload()
  for address in ["/setup", "/new"] {
    tab.visit(address)
    expect tab.value("Smallest load (lb)") == kept
  }
}

test "a smallest load that's off the mill's step, or is over a truck, is refused" {
  off_step = "Enter a multiple of 500 lb, from 0 up to what a truck holds."
  over_truck = "The smallest load can't be more than a truck holds."
  (field, typed, message) = each(
    ("Smallest load (lb)", "12,100", off_step),
    ("Smallest load (lb)", "-500", off_step),
    ("Smallest load (lb)", "48,500", over_truck),
    ("A truck holds (lb)", "10,000", over_truck),
  )
  (address, button) = each(("/setup", "Save the setup"), ("/new", "Start the flock"))
  tab = open_with([Flock(Setup { ..typical_house(0), smallest_load: 12_000 })], address: address)
  before = tab.stored(:unsent, "book")
  tab.type(field, typed)
  tab.click(button)
  expect tab.has_text(css("form"), message) and tab.stored(:unsent, "book") == before
}

test "a later pickup and a closed mill day change the forecast and the plan" {
  tab = open_with([ten_day_flock()])
  tab.click("Setup")
  tab.type("Pickup age (days)", "22")
  tab.click("Tue")
  tab.click("Save the setup")
  expect figures(tab)[2..] == [
    "Pickup forecast | 3.42 lb | 9,000 birds, 30,780 lb in all",
    "Next delivery | Today | 4,500 lb Finisher",
  ]
}

test "a setup that doesn't fit is explained, and isn't saved" {
  (field, typed, message) = each(
    ("Name", " ", "Enter a name"),
    ("Birds placed", "999", "The log already has 1,000 birds lost or removed"),
    ("Pickup age (days)", "8", "The log runs to day 9"),
    ("Placed on", "2027-02-21", "Day 9 is logged, and this would put it in the future."),
    ("Starter on hand (lb)", "10001", "That's more than the bins hold."),
    ("Mill's notice (days)", "8", "Enter from 0 to 7 days."),
    ("Finisher from day", "5", "Finisher can't start before Grower."),
    ("Weight on day 14", "1.5", "The target weight for day 14 is less than the week before."),
  )
  tab = open_with([ten_day_flock()], address: "/setup")
  tab.type(field, typed)
  tab.click("Save the setup")
  expect tab.has_text(css("form"), message)
  tab.click("Cancel")
  expect tab.texts(css("h1")) == ["Plain, day 10 of 20"]
  expect figures(tab)[0].starts_with("Live birds | 9,000")
}

test "the mill has to deliver on some day" {
  tab = open_tab("/new")
  for day in ["Mon", "Tue", "Wed", "Thu", "Fri", "Sat"] { tab.click(day) }
  tab.click("Start the flock")
  expect tab.has_text(css("form"), "Tick at least one day.")
}

test "each field shows its own part of the setup" {
  setup = Setup { ..placed_days_ago(2), placed: 9100, opening_feed: 7200, target: Target.typical() }
  tab = open_with([Flock(setup)], address: "/setup")
  for (field, expected) in [
    ("Birds placed", "9100"),
    ("Pickup age (days)", "20"),
    ("Grower from day", "6"),
    ("Finisher from day", "12"),
    ("Withdrawal days", "3"),
    ("All bins hold (lb)", "10000"),
    ("Starter on hand (lb)", "7200"),
    ("A truck holds (lb)", "8000"),
    ("Weight on day 21", "2.12"),
    ("Feed on day 21", "227"),
  ] {
    expect tab.value(field) == expected
  }
}

test "a curve that's half typed in survives a look at another screen" {
  tab = open_tab("/new")
  tab.type("Weight on day 42", "6.5")
  tab.click("Feed")
  tab.back()
  expect tab.value("Weight on day 42") == "6.5"
  tab.click("Cancel")
  tab.click("Start your own flock")
  expect tab.value("Weight on day 42") == "6.25"
}

test "a setup is saved just when all that has happened stays in the past" {
  set_time_limit(120s)
  (days_ago, pickup_age, is_closed) = (each(8..12), each(9..12), each(false, true))
  var flock = ten_day_flock()
  if is_closed { flock.close(10, Pickup { weight: 2.00, leftover: 0 }) }
  tab = open_with([flock], address: "/setup")
  tab.type("Placed on", "{placed_days_ago(days_ago).placed_on}")
  tab.type("Pickup age (days)", "{pickup_age}")
  tab.click("Save the setup")

  // The log runs to day 9.
  expect (tab.address() == "/") == (days_ago >= if is_closed { pickup_age } else { 9 })
}
