import test_tabs { css }
import ../pages { line, marks, open_with, ten_day_flock }

with test_tabs

test "the curve leaves the target at the sample, and goes on to pickup as a forecast" {
  tab = open_with([ten_day_flock()])
  expect tab.texts(css(".growth .gridline")) == ["0", "1", "2", "3", "4"]
  expect tab.attribute(css("[data-series='Target'] svg"), "viewBox") == "0 -400 20 400"
  expect tab.has_text(css(".growth .week[style*='left: 70%']"), "14")
  expect line(tab, "Target").last() == "20,-300"
  expect line(tab, "This flock")[6..] == ["6,-160", "7,-182", "8,-193", "9,-203", "10,-214"]
  expect line(tab, "Forecast").first() == "10,-214" and line(tab, "Forecast").last() == "20,-321"
  expect marks(tab, "Sample") == ["35% 46.75%"]
}

test "pointing at a day reads it out, and moving away goes back to today" {
  tab = open_with([ten_day_flock()])
  tab.hover(css(".growth .plot"))
  tab.point_at(css(".growth .plot"), tab.bounding_box(css(".growth .plot")).width * 0.35, 20.0)
  expect tab.texts(css(".growth figcaption > *"))
    == ["Day 7", "Target 1.70 lb", "This flock 1.82 lb", "Forecast", "Sample 1.87 lb"]
  tab.hover(css("h1"))
  expect tab.texts(css(".growth figcaption > b")) == ["Day 10"]
}

test "the arrow keys read out other days, and leaving goes back to today" {
  tab = open_with([ten_day_flock()])
  tab.focus(css(".growth .plot"))
  for _ in 0..3 { tab.press("left") }
  expect tab.texts(css(".growth figcaption > *"))
    == ["Day 7", "Target 1.70 lb", "This flock 1.82 lb", "Forecast", "Sample 1.87 lb"]
  tab.focus("Dead")
  expect tab.texts(css(".growth figcaption > b")) == ["Day 10"]
}
