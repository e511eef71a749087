// The warnings about today, once its page has a delivery or a bin level.
import test_tabs { wait }
import ../pages { alerts, house_on_day, level_field, open_with, placed_days_ago, warnings }
import ../rules/day { Day }
import ../rules/examples { delivery, logged }
import ../rules/feed { Load }

with test_tabs

fn runs_late(pounds: Int) -> Text {
  "About {pounds.with_commas()} lb of earlier feed will run into the withdrawal days."
}

test "Finisher that's there on a withdrawal morning is warned of until that day is over" {
  tab = open_with([house_on_day(42, :finisher, 10_000)])
  expect tab.is_visible(runs_late(10_000))
  tab.type("Withdrawal", "47,000")
  tab.click("Save day 42")
  expect warnings(tab) == [runs_late(10_000)]
  wait(24h)
  expect warnings(tab) == []
}

test "Finisher that comes on a withdrawal day is warned of, with or without a level" {
  tab = open_with([house_on_day(42, :finisher, 0)])
  tab.type("Finisher", "10,000")
  tab.type("Withdrawal", "38,000")
  tab.type(level_field, each("", "37,000"))
  tab.click("Save day 42")
  expect warnings(tab) == [runs_late(10_000)]
}

test "on the last day of feeding, a saved delivery leaves the warning of too little or too much" {
  // The birds need 11,688 lb.
  (pounds, expected) = each(
    ("3,000", "By the book, the bins are empty."),
    ("10,687", "By the book, the bins are empty."),
    ("10,688", ""),
    ("11,000", ""),
    ("40,000", "About 29,312 lb of feed will be left over."),
    ("80,000", "By the book, the bins had more than they hold on day 48."),
  )
  tab = open_with([house_on_day(48, :withdrawal, 1000)])
  tab.type("Withdrawal", pounds)
  tab.click("Save day 48")
  expect warnings(tab).join(" ") == expected
  wait(24h)
  tab.click("Feed")
  expect alerts(tab) == []
}

type Sacks = Int where 0 <= it <= 6
type LastDays = Int where 16 <= it <= 19

// The birds eat 2,000 lb a day, Withdrawal is due from day 17, and they leave on day 20.
test "whatever today's page has, she's warned of just what the birds will meet" (
  today: LastDays,
  on_hand: Sacks,
  finisher: Sacks,
  withdrawal: Sacks,
  is_read: Bool,
) {
  set_time_limit(120s)
  earlier = 500 * (on_hand + finisher)
  night = earlier + 500 * withdrawal - 2000
  var page = Day { bin_reading: if is_read { max(0, night) } else { none } }
  if finisher > 0 {
    page.loads = [Load { feed: :finisher, pounds: 500 * finisher }]
  }

  if withdrawal > 0 {
    page.loads = page.loads + [Load { feed: :withdrawal, pounds: 500 * withdrawal }]
  }

  if page == Day {} { return }
  last_night = Day { ..delivery(:finisher, 3000), bin_reading: 500 * on_hand }
  flock = logged([(today - 1, last_night), (today, page)], setup: placed_days_ago(today))

  var expected = List<Text>()
  if night < 0 or (night == 0 and today < 19) { expected.push("By the book, the bins are empty.") }
  late = if today == 16 { earlier - 2000 } else { earlier }
  if late > 0 { expected.push(runs_late(late)) }
  left = night - 2000 * (19 - today)
  if left > 0 {
    expected.push("About {left.with_commas()} lb of feed will be left over.")
  }

  expect alerts(open_with([flock], address: "/feed")) == expected
}
