// How the bin levels and the samples move the pounds a day on Feed. It's day 36, and the company's
// figure is 9,528 lb.
import test_tabs { BrowserTab, css }
import ../pages { figure, house_with, open_with, warnings }
import ../rules/day { Day }
import ../rules/examples { delivery }
import ../rules/flock { Flock, Pickup }
import ../rules/target { Weight }

with test_tabs

// Days 29 to 35 need 59,640 lb, so the last level is true only if 40,000 lb more has come.
fn with_a_load_missing() -> Flock {
  house_with(36, [
    (24, delivery(:grower, 48_000)),
    (28, Day { bin_reading: 20_000 }),
    (29, delivery(:finisher, 30_000)),
    (35, Day { bin_reading: 30_360 }),
  ])
}

// What's eaten a day, and what's still to order.
fn forecast(tab: BrowserTab) -> List<Text> {
  tab.click("Feed")
  [figure(tab, "Eating a day"), figure(tab, "Still to order")]
}

const off_the_log = "The bin levels of days 28 and 35 are 40,000 lb off the log."

test "a load that's forgotten or logged twice is warned of, and doesn't change the forecast" {
  tab = open_with([with_a_load_missing()])
  expect forecast(tab) == ["9,528 lb", "109,000 lb"] and warnings(tab) == [off_the_log]
  expect tab.has_text(
    css(".notice"),
    "Check the levels, and look for a missing or doubled delivery.",
  )

  for (age, is_doubled) in [(33, false), (34, true)] {
    tab.visit("/?day={age}")
    tab.type("Finisher", "40,000")
    tab.click("Save day {age}")
    expect forecast(tab) == ["9,528 lb", "109,000 lb"]
    expect warnings(tab).join(" ") == if is_doubled { off_the_log } else { "" }
  }
}

test "the warning lasts until a later level agrees with the log, or the flock is closed" {
  var flock = with_a_load_missing()
  if each(false, true) {
    flock.record(36, Day { bin_reading: 21_000 })
  } else {
    flock.close(36, Pickup { weight: 5.00, leftover: 30_000 })
  }

  expect warnings(open_with([flock])) == []
}

test "levels that are only a little off the log pass as appetite" {
  var flock = with_a_load_missing()
  flock.record(33, delivery(:finisher, 40_000))
  is_read_twice = each(false, true)
  if is_read_twice { flock.record(34, Day { bin_reading: 39_672 }) }
  flock.record(35, Day { bin_reading: if is_read_twice { 34_360 } else { 36_360 } })
  tab = open_with([flock])
  expect forecast(tab)[0] == if is_read_twice { "9,099 lb" } else { "8,890 lb" }
  expect warnings(tab) == []
}

test "levels and a first sample that both say 10% over, or under, count once" {
  (day_28, day_35, weight, right, pickup_weight) = each(
    (19_180, 13_576, Weight(5.26), 10_481, "8.35 lb"),
    (28_420, 34_744, Weight(4.30), 8575, "6.94 lb"),
  )
  flock = house_with(36, [
    (17, delivery(:grower, 48_000)),
    (21, Day { bin_reading: 30_000 }),
    (24, delivery(:grower, 40_000)),
    (28, Day { bin_reading: day_28 }),
    (29, delivery(:finisher, 30_000)),
    (32, delivery(:finisher, 30_000)),
    (35, Day { bin_reading: day_35, sample: weight }),
  ])
  tab = open_with([flock])
  expect figure(tab, "Pickup forecast") == pickup_weight
  eats = forecast(tab)[0].replace(",", "").replace(" lb", "").to_int() else panic("no figure")
  expect (eats - right).abs() <= right / 50 and warnings(tab) == []
}
