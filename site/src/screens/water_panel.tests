import test_tabs { css }
import ../pages { marks, open_with, placed_days_ago, ten_day_flock }
import ../rules/day { Day }

with test_tabs

test "a sudden drop gets a bar of its own, under what was expected" {
  var flock = ten_day_flock()
  flock.record(10, Day { water: 360 })
  tab = open_with([flock])
  expect tab.texts(css(".water .gridline")).last() == "500"
  expect marks(tab, "Drunk") == ["35% 90%", "40% 90%", "45% 88.2%"]
  expect marks(tab, "Sudden drop") == ["50% 72%"] and marks(tab, "Expected") == ["50% 90%"]
}

test "with no readings, the panel says what to log" {
  tab = open_with([Flock(placed_days_ago(3))])
  expect tab.has_text(css(".water"), "Log the gallons that they drink")
}
