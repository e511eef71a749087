import test_tabs { BrowserTab, css }
import ../pages { figures, open_with, placed_days_ago, ten_day_flock, typical_house }
import ../rules/day { Day }
import ../rules/examples { delivery, logged }

with test_tabs

fn record_pickup(tab: BrowserTab, age: Str, leftover: Str) {
  tab.click("Record pickup")
  tab.type("Age at pickup (days)", age)
  tab.type("Average weight (lb)", "2.2")
  tab.type("Feed left in the bins (lb)", leftover)
  tab.click("Close the flock")
}

test "a closed flock shows how it turned out, and can be reopened" {
  tab = open_with([ten_day_flock()])
  record_pickup(tab, "10", "3000")
  expect tab.texts(css("h1")) == ["Plain, picked up on day 10"]

  // The 900 that were removed on day 2 weighed 1.20 lb each, which makes 20,880 lb in all.
  expect figures(tab) == [
    "Birds picked up | 9,000 | 100 lost (1.00%), 900 removed",
    "Weight at pickup | 2.20 lb | The curve said 2.14 lb",
    "Feed used | 16,000 lb | 0.77 lb for each lb picked up or removed, partly estimated",
    "Feed left over | 3,000 lb | 1.50 tons",
  ]
  tab.click("Reopen")
  tab.click("Reopen it")
  expect figures(tab)[0].starts_with("Live birds") and tab.count(css("dialog")) == 0
}

test "a closed flock's bins have what she recorded" {
  tab = open_with([ten_day_flock()])
  record_pickup(tab, "10", "3000")
  tab.click("Feed")
  expect tab.texts(css(".bin figcaption span")) == ["3,000 lb Grower"]
}

test "a pickup that can't be right is refused, and Escape leaves the flock open" {
  (age, leftover, message) = each(
    ("11", "0", "The flock is only 10 days old."),
    ("8", "0", "The log runs to day 9"),
    ("10", "10001", "That's more than the bins hold."),
  )
  tab = open_with([ten_day_flock()])
  record_pickup(tab, age, leftover)
  expect tab.has_text(css("dialog"), message)
  tab.press("escape")
  expect tab.texts(css("h1")) == ["Plain, day 10 of 20"]
}

test "an open flock that's past its pickup asks to be closed" {
  tab = open_with([Flock(placed_days_ago(22))])
  expect tab.texts(css("h1")) == ["Plain, past its pickup"]
  expect tab.has_text(css(".notice"), "The planned pickup has come")
  record_pickup(tab, "22", "0")
  expect tab.texts(css("h1")) == ["Plain, picked up on day 22"] and tab.count(css(".notice")) == 0
}

test "closing one house's flock shows its results, and not the other house" {
  tab = open_with([ten_day_flock(), Flock(placed_days_ago(12, name: "House 2"))])
  record_pickup(tab, "10", "3000")
  expect tab.texts(css("h1")) == ["Plain, picked up on day 10"]
}

test "reopening asks first, since the plant's figures go with it" {
  tab = open_with([ten_day_flock()])
  record_pickup(tab, "10", "3000")
  tab.click("Reopen")
  expect figures(tab)[1].starts_with("Weight at pickup | 2.20 lb")
  expect tab.has_text(css("dialog"), "The weight of 2.20 lb and the 3,000 lb left over")
  tab.click("Cancel")
  expect tab.texts(css("h1")) == ["Plain, picked up on day 10"]
}

test "Setup can't move a recorded pickup into the future" {
  tab = open_with([ten_day_flock()])
  record_pickup(tab, "10", "3000")
  tab.click("Setup")
  tab.type("Pickup age (days)", "30")
  tab.click("Save the setup")
  expect tab.has_text(css("form"), "this would put the pickup in the future")
}

fn results_with_birds_removed_on(age: Int) -> List<Text> {
  pages = [(1, Day { ..delivery(:starter, 219_000), dead: 1000 }), (age, Day { removed: 7000 })]
  var flock = logged(pages, setup: typical_house(50))
  flock.close(49, Pickup { weight: 7.00, leftover: 0 })
  figures(open_with([flock]))
}

test "birds that were thinned count in the feed for each pound, at the curve's weight" {
  results = results_with_birds_removed_on(42)
  expect results[0] == "Birds picked up | 16,000 | 1,000 lost (4.17%), 7,000 removed"
  expect results[2]
    == "Feed used | 219,000 lb | 1.41 lb for each lb picked up or removed, partly estimated"
}

test "birds that were removed on the day of pickup were picked up" {
  results = results_with_birds_removed_on(49)
  expect results[0] == "Birds picked up | 23,000 | 1,000 lost (4.17%)"
  expect results[2] == "Feed used | 219,000 lb | 1.36 lb for each lb picked up"
}
