// What the page tests share. A test's clock starts on the morning of Monday, March 1, 2027.
import json
import test_tabs { BrowserTab, css, open_tab }
import ./rules/day { Day }
import ./rules/examples { book_of, date_of, delivery, load_of, logged, plain_setup }
import ./rules/feed { Feed }
import ./rules/flock { Flock }
import ./rules/setup { Setup }

pub const level_field = "Bin level (lb) All bins, at day's end"

pub fn placed_days_ago(days: Int, name: Text = "Plain") -> Setup {
  plain_setup(name: name, placed_on: date_of(-days))
}

// A house of the usual size, with 24,000 birds on the typical curve until day 49.
pub fn typical_house(days_ago: Int) -> Setup {
  Setup.typical("Typical", placed_days_ago(days_ago).placed_on)
}

// The typical house on Monday, if it had 20,000 lb of Starter at placement and has these pages.
pub fn house_with(age: Int, days: [(Int, Day)]) -> Flock {
  logged(days, setup: Setup { ..typical_house(age), opening_feed: 20_000 })
}

// The typical house on Monday, with one bin level, which is last night's. Days 42 to 44 need
// 32,904 lb, and days 42 to 48 need 78,792 lb.
pub fn house_on_day(age: Int, last_feed: Feed, level: Int, notice: Int = 0) -> Flock {
  days = [(age - 5, delivery(last_feed, 60_000)), (age - 1, Day { bin_reading: level })]
  logged(days, setup: Setup { ..typical_house(age), notice })
}

// Today is day 10 of 20. There are 9,000 birds, which are 7% over target and eat 1,926 lb a day,
// and last night the bins had 5,000 lb. The mill is closed on day 16.
pub fn ten_day_flock() -> Flock {
  days = [
    (1, Day { dead: 60, culled: 20 }),
    (2, Day { ..delivery(:starter, 4000), removed: 900 }),
    (5, delivery(:grower, 7000)),
    (7, Day { dead: 20, sample: 1.87, water: 450 }),
    (8, Day { water: 450, note: "Fan 2 is noisy" }),
    (9, Day { water: 441, bin_reading: 5000 }),
  ]
  logged(days, setup: placed_days_ago(10))
}

// Books a load for some days from today, which may have gone by.
pub fn with_booking(take flock: Flock, in_days: Int, feed: Feed, amount: Int) -> Flock {
  booked_on = date_of(min(0, in_days))
  flock.book(date_of(in_days), load_of(feed, amount), booked_on) catch _ { panic("it was refused") }
  flock
}

// On day 42, with 3 days of notice. Unless it's changed, the booking leaves 208 lb at pickup.
pub fn booked_for_thursday(level: Int = 45_000, amount: Int = 34_000) -> Flock {
  with_booking(house_on_day(42, :withdrawal, level, notice: 3), 3, :withdrawal, amount)
}

pub fn open_with(flocks: [Flock], address: Str = "/") -> BrowserTab {
  tab = open_tab(address)
  tab.store(:unsent, "book", json.encode(book_of(flocks)))
  tab.reload()
  tab
}

pub fn alerts(tab: BrowserTab) -> List<Text> { tab.texts(css(".notice strong")) }

// Each warning's title, or the whole of it. Today and Feed have the same ones. This ends on Feed.
pub fn warnings(tab: BrowserTab, in_full: Bool = false) -> List<Text> {
  within = if in_full { "" } else { " strong" }
  tab.click("Today")
  on_today = tab.texts(css(".notice:not(.reminder){within}"))
  tab.click("Feed")
  expect tab.texts(css(".notice{within}")) == on_today
  on_today
}

// Each headline's label, value and detail, to compare whole.
pub fn figures(tab: BrowserTab) -> List<Text> { headlines(tab).map(parts => parts.join(" | ")) }

// One headline's value.
pub fn figure(tab: BrowserTab, label: Str) -> Text {
  headline = headlines(tab).first_where(parts => parts[0] == label) else panic("no such figure")
  headline[1]
}

fn headlines(tab: BrowserTab) -> List<List<Text>> {
  tab.texts(css(".figures dt, .figures dd")).chunks(3).map(parts => parts.list())
}

// A line's corners, each as "age,-value".
pub fn line(tab: BrowserTab, label: Str) -> List<Text> {
  corners = tab.attribute(css("[data-series='{label}'] polyline"), "points") else panic("no line")
  corners.words().list().map(corner => "{corner}")
}

// Where each dot or bar is, as percentages across and up its chart.
pub fn marks(tab: BrowserTab, label: Str) -> List<Text> {
  selector = "[data-series='{label}'] span"
  List.filled_by(tab.count(css(selector)), i => {
    style = tab.attribute(css("{selector}:nth-child({i + 1})"), "style") else panic("no style")
    values = style.split(';').list().filter_map(rule => rule.cut(':').1?.trim())
    "{values[0]} {values[1]}"
  })
}

// A row of Feed's deliveries, without its buttons.
pub data DeliveryRow { date: Text, day: Text, feeds: Text, pounds: Text, room: Text, status: Text }

pub fn delivery_rows(tab: BrowserTab) -> List<DeliveryRow> {
  tab.texts(css(".deliveries tbody :is(td, th):not(:last-child)")).chunks(6).map(cells => {
    [date, day, feeds, pounds, room, status] = cells else panic("a cell is missing")
    DeliveryRow { date, day, feeds, pounds, room, status }
  })
}

// The same rows, to compare whole.
pub fn deliveries(tab: BrowserTab) -> List<Text> {
  delivery_rows(tab).map(row => {
    "{row.date} | {row.day} | {row.feeds} | {row.pounds} | {row.room} | {row.status}"
  })
}

// A table's rows, with a bar between their cells.
pub fn rows(tab: BrowserTab, within: Str, columns: Int) -> List<Text> {
  tab.texts(css("{within} tbody :is(td, th)")).chunks(columns).map(cells => cells.join(" | "))
}
