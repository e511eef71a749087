// What Today and Feed show once the mill has a smallest load.
import test_tabs { BrowserTab, css }
import ../pages {
  booked_for_thursday, deliveries, delivery_rows, figure, house_on_day, open_with, typical_house,
  warnings, with_booking,
}
import ../rules/flock { Flock }
import ../rules/setup { Setup, SmallestLoad }
import ../rules/target { Target, Week }

with test_tabs

fn open_at_least(smallest_load: SmallestLoad, take flock: Flock) -> BrowserTab {
  flock.change_setup(Setup { ..flock.setup, smallest_load }) catch _ { panic("it was refused") }
  open_with([flock], address: "/feed")
}

fn left_over(left: Str, needed: Str, day: Str) -> Text {
  "About {left} lb of feed will be left over. That's because of the mill's smallest load. "
    + "The birds need only {needed} lb of the load for {day}, so ask the mill for a short load."
}

test "a load that's large enough stays as it is" {
  tab = open_at_least(each(0, 19_000), house_on_day(42, :withdrawal, 60_000))
  expect deliveries(tab) == ["Fri, Mar 5 | 46 | Withdrawal | 19,000 | 44,160 | Suggested"]
  expect warnings(tab) == []
}

test "a small load is made up, and the warning says what the birds need of it" {
  tab = open_at_least(24_000, house_on_day(42, :withdrawal, 60_000))
  expect deliveries(tab) == ["Fri, Mar 5 | 46 | Withdrawal | 24,000 | 44,160 | Suggested"]
  expect warnings(tab, in_full: true) == [left_over("5,208", "18,792", "Fri, Mar 5")]

  tab.click("Book Fri, Mar 5")
  tab.type("Withdrawal", "18,792")
  tab.click("Save the booking")
  expect deliveries(tab) == ["Fri, Mar 5 | 46 | Withdrawal | 18,792 | 44,160 | Booked"]
  expect warnings(tab) == []
}

test "the suggestion before a small load gives up the difference, so that no more is left" {
  (smallest, first, second) = each(
    (0, "42,000", "Fri, Mar 5 | 46 | Withdrawal | 22,000 | 47,160"),
    (30_000, "34,000", "Thu, Mar 4 | 45 | Withdrawal | 30,000 | 43,904"),
  )
  tab = open_at_least(smallest, house_on_day(42, :withdrawal, 15_000))
  expect deliveries(tab)
    == ["Mon, Mar 1 | 42 | Withdrawal | {first} | 45,000 | Suggested", "{second} | Suggested"]
  expect figure(tab, "Left at pickup") == "208 lb" and warnings(tab) == []
}

test "if it can give up only part of the difference, the warning has the rest" {
  tab = open_at_least(40_000, house_on_day(42, :withdrawal, 15_000))
  expect warnings(tab, in_full: true) == [left_over("16,208", "23,792", "Fri, Mar 5")]
}

test "a delivery's feeds count together" {
  tab = open_at_least(20_000, house_on_day(38, :finisher, 15_000))
  expect delivery_rows(tab).map(row => "{row.day} | {row.feeds} | {row.pounds}") == [
    "38 | 15,500 lb Finisher + 26,500 lb Withdrawal | 42,000",
    "42 | Withdrawal | 41,000",
    "46 | Withdrawal | 22,000",
  ]
}

test "a booking that's a little short calls for a whole load, until she changes it" {
  tab = open_at_least(12_000, booked_for_thursday(amount: 33_700))
  expect deliveries(tab)[1..]
    == ["Sat, Mar 6 Order by Wed, Mar 3 | 47 | Withdrawal | 12,000 | 36,860 | Suggested"]
  expect warnings(tab, in_full: true) == [left_over("11,908", "92", "Sat, Mar 6")]

  tab.click("Change Thu, Mar 4")
  tab.type("Withdrawal", "34,000")
  tab.click("Save the booking")
  expect deliveries(tab).size == 1 and warnings(tab) == []
}

test "she may book or log a load that's under the smallest, with no warning" {
  tab = open_at_least(12_000, booked_for_thursday(level: 40_000))
  is_logged = each(false, true)
  if is_logged {
    tab.click("Today")
  } else {
    tab.click("Book a load")
    tab.type("Arrives on", "2027-03-06")
  }

  tab.type("Withdrawal", "5,000")
  tab.click(if is_logged { "Save day 42" } else { "Save the booking" })
  expect warnings(tab) == [] and figure(tab, "Left at pickup") == "208 lb"
  expect delivery_rows(tab).map(row => row.status == "Booked")
    == List.filled(if is_logged { 1 } else { 2 }, true)
}

test "feed that a booking or the bins leave over isn't put down to the smallest load" {
  expect warnings(open_at_least(12_000, booked_for_thursday(level: 50_000)), in_full: true) == [
    "About 5,208 lb of feed will be left over. That counts what's booked. "
      + "Call the mill, and change the booking for Thu, Mar 4.",
  ]
  expect warnings(open_at_least(12_000, house_on_day(48, :withdrawal, 20_000)), in_full: true)[0]
    .ends_with("Cancel anything that's on order.")
}

test "if both a booking and a made-up load leave feed over, the warning names each" {
  flock = with_booking(house_on_day(42, :withdrawal, 30_000), 3, :withdrawal, 50_000)
  expect warnings(open_at_least(8000, flock), in_full: true) == [
    "About 9,208 lb of feed will be left over. That counts what's booked. "
      + "Call the mill, and change the booking for Thu, Mar 4. The mill's smallest load adds to it. "
      + "The birds need only 2,904 lb of the load for Tue, Mar 2, so ask the mill for a short load.",
  ]
}

fn runs_dry(day: Str, last_chance: Str) -> Text {
  "The bins will run dry on {day}. The mill's smallest load is too much for {last_chance}. "
    + "Check the bins, and ask the mill for a short load that day."
}

test "if the smallest load won't fit in time, the dry warning gives the day for a short load" {
  var flock = house_on_day(42, :withdrawal, 30_000)
  flock.change_setup(Setup { ..flock.setup, mill_days: [:monday, :tuesday, :friday] })
  expect warnings(open_at_least(48_000, flock), in_full: true)[0]
    == runs_dry("Wed, Mar 3", "Tue, Mar 2")
}

test "the withdrawal margin wins over making up a load of Finisher" {
  flock = with_booking(house_on_day(38, :finisher, 5000), 1, :finisher, 15_000)
  expect warnings(open_at_least(10_500, flock)) == []
  tab = open_at_least(11_000, flock)
  expect warnings(tab, in_full: true) == [runs_dry("Mon, Mar 1", "Mon, Mar 1")]
}

test "a dry day that a short load wouldn't help isn't put down to the smallest load" {
  var flock = house_on_day(42, :withdrawal, 11_000)
  flock.change_setup(Setup { ..flock.setup, mill_days: [:monday] })
  expect warnings(open_at_least(12_000, flock), in_full: true)[0]
    .ends_with("ask for an extra delivery.")
}

// Each suggestion's date and pounds.
fn suggested(tab: BrowserTab) -> List<Text> {
  delivery_rows(tab).filter(row => row.status == "Suggested").map(row => "{row.date}: {row.pounds}")
}

fn without_saturdays(take flock: Flock) -> Flock {
  setup = Setup { ..flock.setup, mill_days: flock.setup.mill_days[..5] }
  flock.change_setup(setup) catch _ { panic("it was refused") }
  flock
}

test "a load that's too much for one truck and too little for two isn't suggested" {
  tab = open_at_least(48_000, house_on_day(42, :withdrawal, 25_000))
  expect suggested(tab) == ["Wed, Mar 3: 48,000"]
  expect warnings(tab, in_full: true) == [runs_dry("Sun, Mar 7", "Sat, Mar 6")]
}

test "the short load may be a second truck on the day of a suggestion" {
  var flock = house_on_day(42, :withdrawal, 3000)
  flock.change_setup(Setup { ..flock.setup, mill_days: [:monday, :saturday] })
  tab = open_at_least(30_000, flock)
  expect suggested(tab)[0] == "Mon, Mar 1: 48,000"
  expect warnings(tab, in_full: true)[0]
    == runs_dry("Fri, Mar 5", "Mon, Mar 1") + " That's on top of what's suggested."
}

test "another truck is suggested in place of a load that the mill won't send" {
  tab = open_at_least(40_000, without_saturdays(house_on_day(35, :finisher, 48_000)))
  expect suggested(tab) == ["Fri, Mar 5: 40,000", "Tue, Mar 9: 40,000", "Fri, Mar 12: 40,000"]
  expect warnings(tab, in_full: true) == [left_over("19,488", "20,512", "Fri, Mar 12")]
}

test "one fuller truck is suggested where two of the smallest would leave more" {
  flock = house_on_day(42, :withdrawal, 44_000)
  tab = if each(false, true) {
    open_at_least(30_000, without_saturdays(flock))
  } else {
    open_at_least(24_000, flock)
  }

  // On Wednesday it would keep the spare day, but take the top twentieth of the bins.
  expect suggested(tab) == ["Thu, Mar 4: 35,000"]
  expect figure(tab, "Left at pickup") == "208 lb" and warnings(tab) == []
}

test "booking a later suggestion as it stands adds no truck" {
  tab = open_at_least(24_000, without_saturdays(house_on_day(40, :finisher, 51_000)))
  expect suggested(tab) == ["Thu, Mar 4: 25,000", "Fri, Mar 5: 24,000"]
  tab.click("Book Fri, Mar 5")
  tab.click("Save the booking")
  expect suggested(tab) == ["Thu, Mar 4: 25,000"] and figure(tab, "Left at pickup") == "208 lb"
}

test "booking a short load for the last delivery adds no truck" {
  flock = without_saturdays(house_on_day(33, :finisher, 18_000))
  tab = open_at_least(30_000, with_booking(flock, 11, :withdrawal, 28_344))
  expect figure(tab, "Still to order") == "120,000 lb"
  expect figure(tab, "Left at pickup") == "0 lb" and warnings(tab) == []
}

test "the largest house gets no small load, even when every suggestion has to give some up" {
  set_time_limit(120s)
  (intake, truck, smallest) =
    each((640, 174_500, 173_500), (2000, 1_000_000, 1_000_000), (1997, 1500, 1500))
  setup = Setup {
    ..typical_house(0),
    placed: 200_000,
    pickup_age: 70,
    bin_space: 1_000_000,
    truck,
    target: Target { weeks: List.filled(11, Week { weight: 1.00, intake }) },
  }

  loads = open_at_least(smallest, Flock(setup)).texts(css(".deliveries tbody strong"))
  expect loads.size >= 20
  expect loads.all(load => (load.replace(",", "").to_int() else 0) >= smallest)
}
