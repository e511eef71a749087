import test_tabs { BrowserTab, css, open_tab, wait }
import ../pages {
  alerts, house_on_day, level_field, marks, open_with, placed_days_ago, ten_day_flock,
  typical_house,
}
import ../rules/day { Day }
import ../rules/examples { delivery, logged }
import ../rules/feed { Feed }
import ../rules/setup { Setup }

with test_tabs

test "a drop in drinking is flagged as it's logged, and stays until it's dismissed" {
  tab = open_with([ten_day_flock()])
  expect alerts(tab) == []
  tab.type("Water drunk (gal)", "360")
  tab.click("Save day 10")
  expect alerts(tab) == ["Drinking fell 20% short on day 10."]
  expect tab.has_text(css(".notice"), "They drank 360 gal, where about 450 gal was expected.")
  wait(24h)
  expect alerts(tab) == ["Drinking fell 20% short on day 10."]
  tab.type("Water drunk (gal)", "445")
  tab.click("Save day 11")
  expect alerts(tab) == ["Drinking fell 20% short on day 10."]
  tab.click(css(".notice button", text: "Dismiss"))
  expect alerts(tab) == []
}

test "the alert stays while the birds go on drinking too little" {
  readings = [450, 450, 450, 300, 300]
  fed = Day { ..delivery(:starter, 2000), bin_reading: 8000 }
  pages = List.filled_by(5, age => (age, Day { ..fed, water: readings[age] }))
  tab = open_with([logged(pages, setup: placed_days_ago(5))])
  tab.type("Water drunk (gal)", "290")
  tab.click("Save day 5")
  expect alerts(tab) == ["Drinking fell 33% short on day 4."]
  expect tab.has_text(css(".notice"), "They drank 300 gal, where about 450 gal was expected.")
}

// The readings run from `first_day` to today.
fn metered_house(first_day: Int, readings: [Int]) -> Flock {
  pages = List.filled_by(readings.size, i => (first_day + i, Day { water: readings[i] }))
  logged(pages, setup: typical_house(first_day + readings.size - 1))
}

fn water_alerts(tab: BrowserTab) -> List<Text> {
  alerts(tab).filter(alert => alert.starts_with("Drinking"))
}

test "birds that go on drinking a quarter too little don't grow out of their alert" {
  flock = metered_house(10, [581, 634, 686, 739, 594, 638, 681, 725, 768, 812, 855, 899])
  expect water_alerts(open_with([flock])) == ["Drinking fell 25% short on day 15."]
}

fn after_a_hot_spell() -> Flock {
  metered_house(36, [2000, 2030, 2600, 2650, 2700, 2150, 2170, 2190, 2210, 2230, 2250])
}

test "the end of a hot spell doesn't make the days after it look short" {
  expect water_alerts(open_with([after_a_hot_spell()])) == ["Drinking fell 23% short on day 42."]
}

test "dismissed days stay flagged after a reload, and a new drop alerts again" {
  tab = open_with([after_a_hot_spell()])
  tab.click("Dismiss")
  tab.reload()
  expect water_alerts(tab) == [] and marks(tab, "Sudden drop").size == 2
  tab.click("Log")
  expect tab.texts(css(".log tr:has(.badge) .row-link")) == ["42", "41"]
  tab.click("Open day 46")
  tab.type("Water drunk (gal)", "1,500")
  tab.click("Save day 46")
  expect water_alerts(tab) == ["Drinking fell 34% short on day 46."]
}

test "a dismissal is for that flock alone, in every tab, and keeps what another tab has typed" {
  var twin = after_a_hot_spell()
  twin.change_setup(Setup { ..twin.setup, name: "Twin" })
  tab = open_with([twin, after_a_hot_spell()])
  other = open_tab("/")
  other.type("Dead", "5")
  tab.click("Dismiss")
  other.click("Save day 46")
  expect other.is_visible("Day 46 is saved.")
  expect water_alerts(tab) == [] and water_alerts(other) == []
  tab.type("Flock", "Twin")
  expect water_alerts(tab) == ["Drinking fell 23% short on day 42."]
}

test "bins that won't last until the mill's next day are flagged" {
  setup = Setup { ..placed_days_ago(10), mill_days: [:thursday, :saturday] }
  tab = open_with([logged([(9, Day { bin_reading: 5000 })], setup: setup)])
  expect alerts(tab) == ["The bins will run dry on Wed, Mar 3."]
}

test "Today says what has to be ordered today, and only if the mill wants notice" {
  tab = open_with([house_on_day(42, :withdrawal, 45_000, notice: 3)])
  expect tab.texts(css(".notice")) == [
    "Order 34,000 lb Withdrawal today. It's for Thu, Mar 4, and the mill wants 3 days of notice. Then book it on Feed.",
  ]
  expect alerts(open_with([house_on_day(42, :withdrawal, 45_000, notice: 2)])) == []
  expect alerts(open_with([house_on_day(42, :withdrawal, 15_000, notice: 0)])) == []
}

test "she's told to call the mill now just if the bins run dry inside its notice" {
  // The bins run dry on Wednesday, and the mill's first day is Thursday.
  notice = each(0, 2, 3, 7)
  setup = Setup { ..placed_days_ago(10), mill_days: [:thursday, :saturday], notice }
  tab = open_with([logged([(9, Day { bin_reading: 5000 })], setup: setup)], address: "/feed")
  expect alerts(tab) == ["The bins will run dry on Wed, Mar 3."]
  expect tab.has_text(css(".notice"), "call the mill now") == (notice >= 3)
  expect tab.has_text(css(".notice"), "ask for an extra delivery") == (notice < 3)
}

const bring_starter = "Have Starter brought beforehand, and enter it in Setup"

test "chicks that come while the mill is closed need Starter beforehand, until it's in Setup" {
  tab = open_with([Flock(typical_house(-6))], address: "/feed")
  expect tab.has_text(css(".notice"), bring_starter)
  expect tab.texts(css(".deliveries tbody :is(td, th)"))[..2] == ["Mon, Mar 8", "1"]
  tab.click("Today")
  expect alerts(tab) == ["The bins will run dry on Sun, Mar 7."]
  expect tab.has_text(css(".notice"), bring_starter)
  tab.click("Setup")
  tab.type("Starter on hand (lb)", "5,000")
  tab.click("Save the setup")
  expect alerts(tab) == [] and tab.texts(css("h1")) == ["Typical, due in 6 days"]
}

test "Starter is asked for only before the chicks come, and only for the days before the mill's" {
  // The birds eat 2,000 lb a day, and the bins can't hold a week's feed.
  (days_ago, opening_feed, is_asked) = each((-1, 3999, true), (-1, 4000, false), (0, 3999, false))
  setup = Setup { ..placed_days_ago(days_ago), opening_feed, mill_days: [:thursday] }
  tab = open_with([Flock(setup)])
  expect tab.has_text(css(".notice"), bring_starter) == is_asked
  expect tab.has_text(css(".notice"), "ask for an extra delivery") != is_asked
}

test "a book that's started partway through a flock asks for a bin level" {
  tab = open_with([Flock(placed_days_ago(10))])
  expect alerts(tab) == ["By the book, the bins are empty."]
  tab.type(level_field, "6000")
  tab.click("Save day 10")
  expect alerts(tab) == []
}

test "more feed than the birds will eat is flagged" {
  tab = open_with([logged([(17, Day { bin_reading: 9000 })], setup: placed_days_ago(18))])
  expect alerts(tab) == [
    "About 9,000 lb of earlier feed will run into the withdrawal days.",
    "About 5,000 lb of feed will be left over.",
  ]
}

test "a pickup that's moved earlier warns of the Finisher that's already in the bins" {
  page = Day { ..delivery(:finisher, 7000), bin_reading: 7000 }
  tab = open_with([logged([(11, page)], setup: placed_days_ago(12))])
  expect alerts(tab) == []
  tab.click("Setup")
  tab.type("Pickup age (days)", "17")
  tab.click("Save the setup")

  // Withdrawal now starts on day 14, and the two days before it take 4,000 lb.
  expect alerts(tab) == ["About 3,000 lb of earlier feed will run into the withdrawal days."]
}

type HalfBin = Int where 1 <= it <= 5000
type FewDays = Int where 0 <= it <= 4

test "earlier feed that will be there on a withdrawal day is flagged, and only that" (
  finisher: HalfBin,
  withdrawal: HalfBin,
  days_left: FewDays,
  withdrawal_days: FewDays,
) {
  setup = Setup { ..placed_days_ago(12), pickup_age: 12 + days_left, withdrawal_days }
  last_night = Day { ..delivery(:withdrawal, withdrawal), bin_reading: finisher + withdrawal }
  tab = open_with([logged([(10, delivery(:finisher, 9000)), (11, last_night)], setup: setup)])

  var left: Int = finisher, expected = List<Text>()
  for days_to_pickup in reverse 1..=days_left {
    if days_to_pickup <= withdrawal_days and left > 0 {
      expected.push(
        "About {left.with_commas()} lb of earlier feed will run into the withdrawal days."
      )
      break
    }

    left -= 2000
  }

  expect alerts(tab).filter(alert => alert.contains("withdrawal")) == expected
}

test "a delivery that the bins couldn't have held is flagged, until a level is logged" {
  tab = open_with([ten_day_flock()])
  tab.type("Finisher", "16000")
  tab.click("Save day 10")
  expect alerts(tab) == ["By the book, the bins had more than they hold on day 10."]
  tab.type(level_field, "9000")
  tab.click("Save day 10")
  expect alerts(tab) == ["The bin levels of days 9 and 10 are 10,074 lb off the log."]
}

type Truckload = Int where 1 <= it <= 20_000
type Truckloads = List<Truckload> where 1 <= it.size <= 6

test "a level that can't be right is flagged for as long as the plan rests on it" (
  loads: Truckloads,
  days_since: FewDays,
) {
  pages = List.filled_by(loads.size, age => (age, delivery(:starter, loads[age])))
  tab = open_with([logged(pages, setup: placed_days_ago(loads.size + days_since))])

  var level = 8000, expected = List<Text>()
  for age, pounds in loads {
    level = max(0, level + pounds - 2000)
    if level > 10_000 {
      expected.push("By the book, the bins had more than they hold on day {age}.")
      break
    }
  }

  expect alerts(tab).filter(alert => alert.contains("more than they hold")) == expected
}

test "Withdrawal that's typed in Starter's place is queried, until it's corrected" {
  setup = Setup { ..typical_house(3), opening_feed: 20_000 }
  tab = open_with([logged([(2, delivery(:withdrawal, 20_000))], setup: setup)])
  for address in ["/feed", "/"] {
    tab.visit(address)
    expect alerts(tab) == ["Withdrawal was first logged on day 2, and will be eaten too early."]
    expect tab.has_text(css(".notice"), "If that was a slip, correct the page for day 2.")
  }

  tab.click("Open day 2")
  tab.type("Withdrawal", "")
  tab.type("Starter", "20,000")
  tab.click("Save day 2")
  expect alerts(tab) == []
}

test "any feed is queried just while it's still to be eaten over three days before it's due" {
  set_time_limit(120s)
  (feed, due) = each((Feed.grower, 6), (Feed.finisher, 12), (Feed.withdrawal, 17))
  reached = due - each(3, 4)
  today = each(1, reached, reached + 1)

  // The Starter lasts until the day `reached`. A bin level takes today out of the plan.
  setup = Setup { ..placed_days_ago(today), bin_space: 50_000, opening_feed: 2000 * reached }
  var flock = logged([(0, delivery(feed, 8000))], setup: setup)
  level = setup.opening_feed + 8000 - 2000 * (today + 1)
  if each(false, true) { flock.record(today, Day { bin_reading: level }) }

  warning = "{feed.label} was first logged on day 0, and will be eaten too early."
  expect alerts(open_with([flock])).has(warning) == (due - max(today, reached) > 3)
}
