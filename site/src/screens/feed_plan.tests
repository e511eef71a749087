import test_tabs { css, role }
import ../pages { figures, line, open_with, placed_days_ago, ten_day_flock }
import ../rules/day { Day }
import ../rules/examples { delivery }

with test_tabs

// Ten more days at 1,926 lb are 19,260 lb, and the bins have 5,000.
test "the figures say what's there, what's eaten, what to order and what will be left" {
  tab = open_with([ten_day_flock()])
  tab.click("Feed")
  expect figures(tab) == [
    "Today, first thing | 5,000 lb | Lasts 2 full days",
    "Eating a day | 1,926 lb | Grower is due",
    "Still to order | 14,500 lb | In 3 deliveries",
    "Left at pickup | 240 lb | If the forecast holds",
  ]
  expect tab.is_visible("Estimated from your reading on day 9.")
}

test "the bin is drawn with the newest feed on top" {
  var flock = ten_day_flock()
  flock.record(10, Day { ..delivery(:finisher, 2000), bin_reading: 5000 })
  tab = open_with([flock], address: "/feed")
  expect figures(tab)[0].starts_with("Tomorrow, first thing | 5,000 lb")
  expect tab.texts(css(".bin figcaption span")) == ["3,000 lb Grower", "2,000 lb Finisher"]
  expect tab.is_visible(role(:img, name: "The bins are 50% full"))
  expect tab.attribute(css(".layer.feed-grower"), "y") == "179"
  expect tab.attribute(css(".layer.feed-finisher"), "y") == "145"
  expect tab.attribute(css(".layer.feed-finisher"), "height") == "35"
}

test "the chart steps up at each delivery, and the plan starts where the past ends" {
  tab = open_with([ten_day_flock()], address: "/feed")
  past = line(tab, "So far")
  expect past[..5] == ["0,-8000", "1,-6000", "2,-4016", "2,-8016", "3,-6212"]
  expect past.last() == "10,-5000"
  plan = line(tab, "Planned")
  expect plan[..4] == ["10,-5000", "11,-3074", "11,-9074", "12,-7148"]
  expect plan.last() == "20,-240"
  expect line(tab, "Full").first() == "0,-10000"
}

test "there's no plan once the pickup has passed" {
  tab = open_with([Flock(placed_days_ago(25))], address: "/feed")
  expect figures(tab) == [] and tab.is_visible(role(:img, name: "The bins are 0% full"))
}
