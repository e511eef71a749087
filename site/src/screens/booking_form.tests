import test_tabs { BrowserTab, css, open_tab }
import ../pages {
  alerts, booked_for_thursday, deliveries, delivery_rows, figures, house_on_day, open_with,
  with_booking,
}
import ../rules/flock { Flock, Pickup }
import ../rules/setup { Setup }

with test_tabs

fn book(tab: BrowserTab, date: Str, feed: Str, amount: Str) {
  tab.click("Book a load")
  tab.type("Arrives on", date)
  tab.type(feed, amount)
  tab.click("Save the booking")
}

// Reads why the form was refused, and closes it.
fn refusal(tab: BrowserTab) -> Text {
  why = tab.texts(css("dialog :is(.form-error, .field-error)")).join(" ")
  tab.click("Close")
  why
}

const thursdays_load = "Thu, Mar 4 | 45 | Withdrawal | 34,000 | 47,904 | Booked"

test "a suggestion is booked with its figures filled in, and is still booked after a reload" {
  tab = open_with([house_on_day(42, :withdrawal, 45_000, notice: 3)], address: "/feed")
  tab.click("Book Thu, Mar 4")
  expect tab.value("Arrives on") == "2027-03-04" and tab.value("Withdrawal") == "34000"
  tab.click("Save the booking")
  tab.reload()
  expect deliveries(tab) == [thursdays_load]
  expect figures(tab)[2..] == [
    "Still to order | 0 lb | In 0 deliveries",
    "Left at pickup | 208 lb | If the forecast holds",
  ]
  expect tab.is_visible("60,000 lb delivered") and tab.is_visible("34,000 lb booked")
  tab.click("Today")
  expect alerts(tab) == []
}

test "a load of her own inside the notice ends the dry warning" {
  tab = open_with([house_on_day(42, :withdrawal, 15_000, notice: 3)], address: "/feed")
  expect alerts(tab) == ["The bins will run dry on Tue, Mar 2."]
  expect tab.has_text(css(".notice"), "call the mill now")
  book(tab, "2027-03-02", "Withdrawal", "30,000")
  expect alerts(tab) == []
  expect deliveries(tab) == [
    "Tue, Mar 2 | 43 | Withdrawal | 30,000 | 55,824 | Booked",
    "Thu, Mar 4 Order by Mon, Mar 1 | 45 | Withdrawal | 34,000 | 47,904 | Suggested",
  ]

  book(tab, "2027-03-02", "Withdrawal", "1,000")
  expect refusal(tab).starts_with("That day already has a booking.")
  book(tab, "2027-03-08", "Withdrawal", "1,000")
  expect refusal(tab) == "That day is on or after the pickup." and deliveries(tab).size == 2
}

test "a booking that's refused says why, and isn't saved" {
  (date, feed, amount, why) = each(
    ("2027-03-06", "Grower", "5,000", "It's out of order with the booking for Fri, Mar 5."),
    ("2027-03-02", "Starter", "5,000", "It's out of order with the Grower in the log."),
    ("2027-03-02", "Grower", "0", "Enter the pounds of at least one feed."),
    ("2027-03-02", "Grower", "-5", "Enter a weight from 0 to 1,000,000 lb."),
    ("2027-02-27", "Grower", "5,000", "That day has gone by."),
  )
  flock = with_booking(house_on_day(24, :grower, 30_000), 4, :finisher, 30_000)
  tab = open_with([flock], address: "/feed")
  before = tab.stored(:unsent, "book")
  book(tab, date, feed, amount)
  expect refusal(tab).starts_with(why) and tab.stored(:unsent, "book") == before
}

test "the suggestions before a booking leave it room, and keep the birds fed" {
  tab = open_with([house_on_day(31, :finisher, 10_000)], address: "/feed")
  expect deliveries(tab)[0] == "Mon, Mar 1 | 31 | Finisher | 47,000 | 50,000 | Suggested"
  book(tab, "2027-03-04", "Finisher", "48,000")
  expect deliveries(tab)[..2] == [
    "Mon, Mar 1 | 31 | Finisher | 24,500 | 50,000 | Suggested",
    "Thu, Mar 4 | 34 | Finisher | 48,000 | 51,060 | Booked",
  ]
  expect alerts(tab) == []
}

test "a booking can be changed and moved, and is canceled once that's confirmed" {
  tab = open_with([booked_for_thursday()], address: "/feed")
  tab.click("Change Thu, Mar 4")
  tab.type("Arrives on", "2027-03-03")
  tab.type("Withdrawal", "33,999")
  tab.click("Save the booking")
  expect deliveries(tab) == ["Wed, Mar 3 | 44 | Withdrawal | 33,999 | 36,792 | Booked"]
  tab.click("Cancel Wed, Mar 3")
  tab.click("Keep it")
  expect delivery_rows(tab)[0].status == "Booked"
  tab.click("Cancel Wed, Mar 3")
  tab.click("Cancel it")
  expect deliveries(tab).size == 1 and delivery_rows(tab)[0].status == "Suggested"
}

test "two tabs can't book one day twice" {
  first = open_with([house_on_day(42, :withdrawal, 45_000, notice: 3)], address: "/feed")
  second = open_tab("/feed")
  for tab in [first, second] { tab.click("Book Thu, Mar 4") }
  for tab in [first, second] { tab.click("Save the booking") }
  expect refusal(second).starts_with("That day already has a booking.")
  expect deliveries(first) == [thursdays_load] and deliveries(second) == [thursdays_load]
}

test "a booking that another tab has changed or canceled isn't overwritten unseen" {
  first = open_with([booked_for_thursday()], address: "/feed")
  second = open_tab("/feed")
  first.click("Change Thu, Mar 4")
  first.type("Withdrawal", "1,000")
  if each(false, true) {
    second.click("Change Thu, Mar 4")
    second.type("Withdrawal", "2,000")
    second.click("Save the booking")
  } else {
    second.click("Cancel Thu, Mar 4")
    second.click("Cancel it")
  }

  before = second.stored(:unsent, "book")
  first.click("Save the booking")
  expect first.value("Withdrawal") == "1,000" and first.stored(:unsent, "book") == before
}

test "a booking is for its own flock alone" {
  var twin = house_on_day(42, :withdrawal, 45_000)
  twin.change_setup(Setup { ..twin.setup, name: "Twin" })
  tab = open_with([twin, booked_for_thursday()], address: "/feed")
  expect deliveries(tab) == [thursdays_load]
  tab.type("Flock", "Twin")
  expect delivery_rows(tab).all(row => row.status == "Suggested")
  tab.type("Flock", "Typical")
  tab.visit("/new")
  tab.click("Start the flock")
  tab.click("Feed")
  expect delivery_rows(tab).all(row => row.status == "Suggested")
}

test "a closed flock has nothing to book" {
  var flock = booked_for_thursday()
  flock.close(42, Pickup { weight: 6.00, leftover: 0 })
  tab = open_with([flock], address: "/feed")
  expect deliveries(tab) == [] and not tab.is_visible("Book a load")
}
