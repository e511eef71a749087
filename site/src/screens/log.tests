import test_tabs { css }
import ../pages { open_with, placed_days_ago, rows, ten_day_flock }
import ../rules/day { Day }
import ../rules/examples { logged }
import ../rules/flock { Flock }
import ../rules/setup { Setup }

with test_tabs

test "the log has each day, newest first, with the birds that were left at its end" {
  var flock = ten_day_flock()
  flock.record(10, Day { culled: 1, water: 300 })
  expect rows(open_with([flock], address: "/log"), ".log", 11) == [
    "10 | Mon, Mar 1 | 0 | 1 | 0 | 8,999 | Drop 300 |  |  |  | ",
    "9 | Sun, Feb 28 | 0 | 0 | 0 | 9,000 | 441 |  | 5,000 |  | ",
    "8 | Sat, Feb 27 | 0 | 0 | 0 | 9,000 | 450 |  |  |  | Fan 2 is noisy",
    "7 | Fri, Feb 26 | 20 | 0 | 0 | 9,000 | 450 | 1.87 |  |  | ",
    "5 | Wed, Feb 24 | 0 | 0 | 0 | 9,020 |  |  |  | 7,000 lb Grower | ",
    "2 | Sun, Feb 21 | 0 | 0 | 900 | 9,020 |  |  |  | 4,000 lb Starter | ",
    "1 | Sat, Feb 20 | 60 | 20 | 0 | 9,920 |  |  |  |  | ",
  ]
}

test "a row opens its page, and the log can be downloaded" {
  tab = open_with([ten_day_flock()], address: "/log")
  tab.click("Download as CSV")
  expect tab.downloads().map(file => file.name) == ["Plain.csv"]
  tab.click("Open day 8")
  expect tab.value("Note") == "Fan 2 is noisy"
}

test "an empty log says so" {
  tab = open_with([Flock(placed_days_ago(2))], address: "/log")
  expect tab.is_visible("No day has been logged yet.") and tab.is_disabled("Download as CSV")
}

test "the longest log is shown whole" {
  setup = Setup { ..placed_days_ago(70), pickup_age: 70 }
  flock = logged(List.filled_by(71, age => (age, Day { dead: 1 })), setup: setup)
  expect open_with([flock], address: "/log").count(css(".log tbody tr")) == 71
}
