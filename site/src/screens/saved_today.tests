// The warnings about today, once its page has a delivery or a bin level.
import test_tabs { wait }
import ../pages { house_on_day, open_with, warnings }

with test_tabs

const level_field = "Bin level (lb) All bins, at day's end"

fn runs_late(pounds: Int) -> Text {
  "About {pounds.with_commas()} lb of earlier feed will run into the withdrawal days."
}

test "Finisher that's there on a withdrawal morning is warned of until that day is over" {
  tab = open_with([house_on_day(42, :finisher, 10_000)])
  expect tab.is_visible(runs_late(10_000))
  tab.type("Withdrawal", "47,000")
  tab.click("Save day 42")
  expect warnings(tab) == [runs_late(10_000)]
  wait(24h)
  expect warnings(tab) == []
}

test "Finisher that comes on a withdrawal day is warned of, with or without a level" {
  tab = open_with([house_on_day(42, :finisher, 0)])
  tab.type("Finisher", "10,000")
  tab.type("Withdrawal", "38,000")
  tab.type(level_field, each("", "37,000"))
  tab.click("Save day 42")
  expect warnings(tab) == [runs_late(10_000)]
}

test "on the last day of feeding, a saved delivery leaves the warning of too little or too much" {
  // The birds need 11,688 lb.
  (pounds, expected) = each(
    ("3,000", "By the book, the bins are empty."),
    ("10,687", "By the book, the bins are empty."),
    ("10,688", ""),
    ("11,000", ""),
    ("40,000", "About 29,312 lb of feed will be left over."),
    ("80,000", "By the book, the bins had more than they hold on day 48."),
  )
  tab = open_with([house_on_day(48, :withdrawal, 1000)])
  tab.type("Withdrawal", pounds)
  tab.click("Save day 48")
  expect warnings(tab).join(" ") == expected
  wait(24h)
  tab.click("Feed")
  expect pages.alerts(tab) == []
}
