import test_tabs { BrowserTab, css, role }
import ../pages { figures, line, open_with, placed_days_ago, rows, ten_day_flock }
import ../rules/day { Day }
import ../rules/examples { logged }
import ../rules/flock { Pickup }
import ../rules/setup { Setup }
import ../rules/target { Weight }

with test_tabs

// "Long" was logged to day 15, and "Short" to day 7. "Next" is later than the open flock.
fn open_comparison() -> BrowserTab {
  long = logged(
    [
      (3, Day { dead: 300 }),
      (7, Day { sample: 1.53, water: 388 }),
      (9, Day { water: 485 }),
      (15, Day { dead: 2000, sample: 4.00 }),
    ],
    setup: placed_days_ago(60, name: "Long"),
  )
  var short =
    logged([(7, Day { dead: 500, water: 570 })], setup: placed_days_ago(90, name: "Short"))
  short.close(8, Pickup { weight: 1.80, leftover: 0 })
  var next = Flock(placed_days_ago(5, name: "Next"))
  next.close(3, Pickup { weight: 1.30, leftover: 0 })
  open_with([short, ten_day_flock(), long, next], address: "/compare")
}

test "flocks are taken at this one's last logged age, and one that left younger has no figures" {
  tab = open_comparison()
  expect tab.is_visible("At 9 days old")
  expect rows(tab, ".standings", 6) == [
    "Plain | Feb 19, 2027 | 2.03 lb | 1.00% | 49.0 gal | 1.40 lb",
    "Long | Dec 31, 2026 | 1.77 lb | 3.00% | 50.0 gal | 0.80 lb",
    "Short | Dec 1, 2026 | – | – | – | –",
  ]
  expect figures(tab) == [
    "Weight | 2.03 lb | 0.26 lb above their average",
    "Losses | 1.00% | 2.00 points below their average",
    "Water | 49.0 gal | 1.0 gal below their average",
    "Feed eaten | 1.40 lb | 0.60 lb above their average",
  ]
}

test "the slider moves every flock to the same age" {
  tab = open_comparison()
  tab.type("Age", "7")
  expect tab.is_visible("Side by side on day 7")
  expect tab.texts(css("figcaption > *")) == ["Day 7", "Plain 1.82 lb", "Long 1.58 lb"]
  expect rows(tab, ".standings", 6)[2] == "Short | Dec 1, 2026 | – | 5.00% | 60.0 gal | 0.80 lb"
  expect figures(tab)[1] == "Losses | 1.00% | 3.00 points below their average"
  expect figures(tab)[2] == "Water | 50.0 gal | The same as their average"
  tab.type("Age", "0")
  expect figures(tab)[0] == "Weight | – | Nothing to compare"
}

test "each flock's line stops where its log does" {
  tab = open_comparison()
  tab.click(role(:tab, name: "Losses"))
  expect line(tab, "Plain").last() == "9,-100"
  expect line(tab, "Long").last() == "15,-2300" and line(tab, "Short").last() == "7,-500"
}

test "with nothing to compare, the screen says why" {
  alone = open_with([ten_day_flock()], address: "/compare")
  expect alone.has_text(css("main"), "No flock in the book was placed before this one.")
  unlogged =
    open_with([ten_day_flock(), Flock(placed_days_ago(0, name: "New"))], address: "/compare")
  unlogged.type("Flock", "New")
  expect unlogged.has_text(css("main"), "Log this flock's first day")
}

test "seven flocks of the longest life can be compared by every measure" {
  pages = List.filled_by(
    71,
    age => (
      age,
      Day { water: 500, sample: Weight.units(100 + 10 * age), bin_reading: 7000 - 100 * age },
    ),
  )
  flocks = List.filled_by(8, i => {
    logged(pages, setup: Setup { ..placed_days_ago(70 + 80 * i, name: "F{i}"), pickup_age: 70 })
  })

  tab = open_with(flocks, address: "/compare")
  for (measure, days) in [("Weight", 70), ("Losses", 71), ("Water", 70), ("Feed eaten", 70)] {
    tab.click(role(:tab, name: measure))
    expect tab.count(css("polyline")) == 7 and line(tab, "F6").size == days
  }
}
