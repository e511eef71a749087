import test_tabs { BrowserTab, css, open_tab, role, wait }
import ../pages { figures, level_field, open_with, placed_days_ago, ten_day_flock, typical_house }
import ../rules/flock { Flock, Pickup }

with test_tabs

fn live_birds(tab: BrowserTab) -> Text { figures(tab)[0] }

const sample_field = "Sample weight (lb) Per bird. Target 2.00 lb"
const untouched = "Live birds | 9,000 | 100 lost (1.00%), 900 removed"

test "a saved day changes the figures, and is there after a reload" {
  tab = open_with([ten_day_flock()])
  expect tab.is_visible("Day 10: Today") and tab.is_visible("Not logged yet")
  tab.type("Dead", "12")
  tab.type("Culled", "3")
  tab.type("Removed", "1,000")
  tab.type("Water drunk (gal)", "430")
  tab.type(sample_field, "2.3")
  tab.click("Save day 10")
  tab.reload()
  expect live_birds(tab) == "Live birds | 7,985 | 115 lost (1.15%), 1,900 removed"
  expect figures(tab)[1] == "Weight on day 10 | 2.22 lb | 11.0% over target"
  expect tab.is_visible("Logged") and tab.value("Water drunk (gal)") == "430"
}

test "saving twice counts the birds once" {
  tab = open_with([ten_day_flock()])
  tab.type("Dead", "10")
  tab.double_click("Save day 10")
  tab.click("Save day 10")
  expect live_birds(tab) == "Live birds | 8,990 | 110 lost (1.10%), 900 removed"
}

test "an earlier day can be corrected, or erased once that's confirmed" {
  tab = open_with([ten_day_flock()], address: "/?day=2")
  tab.click("Day before")
  expect tab.is_visible("Day 1: Sat, Feb 20") and tab.value("Dead") == "60"
  tab.type("Dead", "6")
  tab.click("Save day 1")
  expect live_birds(tab) == "Live birds | 9,054 | 46 lost (0.46%), 900 removed"
  tab.click("Erase")
  tab.click("Cancel")
  expect tab.value("Dead") == "6"
  tab.click("Erase")
  tab.click("Erase it")
  expect live_birds(tab) == "Live birds | 9,080 | 20 lost (0.20%), 900 removed"
  expect tab.value("Dead") == ""
}

test "no page can be turned to before the first, or after today's" {
  expect open_with([ten_day_flock()], address: "/?day=-4").is_disabled("Day before")
  tab = open_with([ten_day_flock()], address: "/?day=15")
  expect tab.is_visible("Day 10: Today") and tab.is_disabled("Day after")
  expect open_with([Flock(placed_days_ago(-1))]).count(css("form")) == 0
}

test "a half-written page survives turning away and a reload, and isn't counted" {
  tab = open_with([ten_day_flock()])
  tab.type("Dead", "14")
  tab.click("Day before")
  expect tab.value("Dead") == ""
  tab.click("Day after")
  expect tab.value("Dead") == "14"
  wait(2s)
  tab.reload()
  expect tab.value("Dead") == "14" and live_birds(tab) == untouched
}

fn reminders(tab: BrowserTab) -> List<Text> { tab.texts(css(".notice a")) }

test "an earlier day that wasn't saved has a reminder, and counts for nothing until it is" {
  tab = open_with([Flock(typical_house(10))])
  tab.click("Day before")
  tab.type("Dead", "300")
  tab.reload()
  expect tab.is_visible("Day 9 has unsaved changes.")
  expect live_birds(tab) == "Live birds | 24,000 | 0 lost (0.00%)"
  tab.click("Today")
  tab.click("Open day 9")
  tab.click("Save day 9")
  expect reminders(tab) == [] and live_birds(tab) == "Live birds | 23,700 | 300 lost (1.25%)"
}

test "each unsaved day is listed until it's discarded, and today's joins them next morning" {
  tab = open_with([ten_day_flock()])
  for address in ["/?day=0", "/?day=1", "/"] {
    tab.visit(address)
    tab.type("Note", "Half done")
  }

  expect reminders(tab) == ["Open day 0", "Open day 1"]
  wait(24h)
  expect tab.is_visible("3 earlier days have unsaved changes.")
  tab.click("Open day 10")
  tab.click("Discard")
  expect reminders(tab) == ["Open day 0", "Open day 1"] and tab.value("Note") == ""
}

test "a reminder outlasts its tab, and is for its own flock alone" {
  first =
    open_with([ten_day_flock(), Flock(placed_days_ago(12, name: "Other"))], address: "/?day=9")
  second = open_tab("/")
  first.type("Dead", "4")
  wait(2s)
  expect reminders(second) == ["Open day 9"]
  first.close()
  second.type("Flock", "Other")
  expect reminders(second) == []
  second.type("Flock", "Plain")
  second.click("Open day 9")
  second.click("Continue here")
  expect second.value("Dead") == "4"
  second.click("Save day 9")
  expect reminders(second) == []
}

test "a change that's taken back leaves no reminder" {
  tab = open_with([ten_day_flock()], address: "/?day=1")
  tab.type("Dead", "61")
  expect reminders(tab) == ["Open day 1"]
  tab.type("Dead", "60")
  expect reminders(tab) == []
}

test "the day of pickup has a reminder too, once it has gone by" {
  var flock = ten_day_flock()
  flock.close(9, Pickup { weight: 2.00, leftover: 0 })
  tab = open_with([flock])
  tab.type("Dead", "4")
  expect reminders(tab) == ["Open day 9"]
}

test "a mistake is explained, and nothing is saved" {
  (field, typed, message) = each(
    ("Dead", "9001", "There are 9,000 at most"),
    ("Culled", "-1", "Enter from 0 to 200,000 birds."),
    ("Starter", "500", "out of order with the delivery on day 5"),
    ("Grower", "65000", "The bins hold only 10,000 lb."),
    (level_field, "10001", "The bins hold only 10,000 lb."),
    (sample_field, "4.01", "far from the target of 2.00 lb"),
    (sample_field, "0.99", "far from the target of 2.00 lb"),
  )
  tab = open_with([ten_day_flock()])
  tab.type(field, typed)
  tab.click("Save day 10")
  expect tab.has_text(css("form"), message) and tab.value(field) == typed
  expect tab.is_visible("Not logged yet") and live_birds(tab) == untouched
}

test "one press fills in the planned delivery, and saving it moves the plan on" {
  set_time_limit(120s)
  tab = open_with([ten_day_flock()])
  wait(24h)
  expect tab.is_visible("Planned: 6,000 lb Finisher")
  tab.click("It came")
  expect tab.value("Finisher") == "6000"
  tab.click("Save day 11")
  expect figures(tab)[3] == "Next delivery | Fri, Mar 5 | 500 lb Finisher + 5,500 lb Withdrawal"
  wait(72h)
  tab.click("It came")
  expect ["Starter", "Grower", "Finisher", "Withdrawal"].map(feed => tab.value(feed))
    == ["", "", "500", "5500"]
}

test "two tabs that log different days both keep theirs" {
  first = open_with([ten_day_flock()])
  second = open_tab("/?day=3")
  first.type("Dead", "1")
  second.type("Dead", "20")
  first.click("Save day 10")
  second.click("Save day 3")
  expect live_birds(first) == "Live birds | 8,979 | 121 lost (1.21%), 900 removed"
  expect live_birds(second) == live_birds(first)
}

test "a page that another tab has changed isn't overwritten unseen" {
  first = open_with([ten_day_flock()])
  second = open_tab("/")
  first.type("Dead", "1")
  second.type("Culled", "20")
  second.click("Save day 10")
  first.click("Save day 10")
  expect live_birds(first) == "Live birds | 8,980 | 120 lost (1.20%), 900 removed"
  expect first.value("Dead") == "1" and first.value("Culled") == "20"
  first.click("Save day 10")
  expect live_birds(first) == "Live birds | 8,979 | 121 lost (1.21%), 900 removed"
}

test "a day that the browser couldn't store isn't said to be saved" {
  tab = open_with([ten_day_flock()])
  tab.set_storage_full(true)
  tab.type("Dead", "5")
  tab.click("Save day 10")
  expect tab.is_visible("Your changes couldn't be saved on this device.")
  expect not tab.is_visible("Day 10 is saved.")
  tab.set_storage_full(false)
  tab.click("Save day 10")
  expect tab.is_visible("Day 10 is saved.")
  tab.reload()
  expect tab.value("Dead") == "5"
}

test "the sample can be written in, but isn't saved" {
  tab = open_tab("/")
  before = live_birds(tab)
  tab.type("Dead", "50")
  tab.click("Save day 31")
  expect live_birds(tab) != before
  tab.reload()
  expect live_birds(tab) == before
}
