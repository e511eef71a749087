import test_tabs { css, open_tab, wait }
import ../rules/day { Day }
import ../rules/examples { logged }
import ../rules/flock { Flock }
import ../pages { figures, open_with, placed_days_ago, ten_day_flock }

with test_tabs

test "the headlines have the count, the weight, the forecast and the next delivery" {
  tab = open_with([ten_day_flock()])
  expect tab.texts(css("h1")) == ["Plain, day 10 of 20"]
  expect tab.is_visible("10,000 birds placed Fri, Feb 19 · Pickup Thu, Mar 11")
  expect figures(tab) == [
    "Live birds | 9,000 | 100 lost (1.00%), 900 removed",
    "Weight on day 10 | 2.14 lb | 7.0% over target",
    "Pickup forecast | 3.21 lb | 9,000 birds, 28,890 lb in all",
    "Next delivery | Tomorrow | 6,000 lb Finisher",
  ]
}

test "the timeline has a mark for each day of each feed" {
  tab = open_with([ten_day_flock()])
  expect tab.count(css(".timeline .feed-grower .days span")) == 6
  expect tab.count(css(".timeline .feed-withdrawal .days span")) == 3
  expect tab.count(css(".timeline .logged")) == 6
  expect tab.count(css(".timeline .feed-grower .today:nth-child(5)")) == 1
}

test "a flock that isn't placed yet follows the target" {
  tab = open_with([Flock(placed_days_ago(-3))])
  expect tab.texts(css("h1")) == ["Plain, due in 3 days"]
  expect figures(tab)[1] == "Weight on day 0 | 1.00 lb | The target, until you weigh some"
}

test "the day moves on at midnight" {
  tab = open_with([ten_day_flock()])
  wait(16h)
  expect tab.texts(css("h1")) == ["Plain, day 11 of 20"]
}

test "an empty book shows the sample farm" {
  expect open_tab("/").texts(css("h1")) == ["Flock 24, day 31 of 49"]
}

test "chicks that were light at placement aren't said to be on target" {
  tab = open_with([logged([(0, Day { sample: 0.60 })], setup: placed_days_ago(6))])
  expect figures(tab)[1] == "Weight on day 6 | 1.60 lb | The target, until you weigh them again"
}
