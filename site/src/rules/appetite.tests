import ./bins { levels_through }
import ./examples { delivery, logged }
import ./target { Weight }

test "two readings show that a flock eats more than expected" {
  // In five days 11,500 lb went where 10,000 were expected, which the ballast makes 16.5 to 15.
  flock = logged([
    (0, Day { ..delivery(:starter, 1000), bin_reading: 7000 }),
    (5, Day { ..delivery(:starter, 9000), bin_reading: 4500 }),
  ])
  expect appetite_by(flock, 4).rate == 1000 and appetite_by(flock, 5).rate == 1100
  expect levels_through(flock, 6)[6] == 2300
}

test "a delivery that was never logged doesn't cut the appetite" {
  flock = logged([(0, Day { bin_reading: 1000 }), (5, Day { bin_reading: 9000 })])
  expect appetite_by(flock, 5).rate == 1000
  expect disagreement_by(flock, 5) == Disagreement { first: 0, last: 5, pounds: 18_000 }
}

test "a run of small slips cuts the appetite by no more than a quarter" {
  flock = logged(List.filled_by(8, age => (age, Day { bin_reading: 9000 - 1000 * age })))
  expect appetite_by(flock, 7).rate == 750 and disagreement_by(flock, 7) is none
}

// The birds are expected to eat 2,000 lb a day, and a tenth of the bins is 1,000 lb.
fn off_by(first_level: Int, days: Int, came: Int, last_level: Int) -> Int? {
  last = Day { ..delivery(:starter, came), bin_reading: last_level }
  disagreement_by(logged([(0, Day { bin_reading: first_level }), (days, last)]), 20)?.pounds
}

test "levels disagree only if they're off by over a quarter, and by over a tenth of the bins" {
  expect [5999, 6000, 10_000, 10_001].map(came => off_by(5000, 4, came, 5000))
    == [2001, none, none, 2001]
  expect [999, 1000, 3000, 3001].map(came => off_by(5000, 1, came, 5000))
    == [1001, none, none, 1001]
}

test "next to a level of 0, only too much feed disagrees" {
  expect off_by(0, 4, 2000, 1000) is none and off_by(1000, 4, 1000, 0) is none
  expect off_by(0, 4, 12_000, 1000) == 3000 and off_by(1000, 4, 10_000, 0) == 3000
}

test "heavier birds eat more, and none eat on the day of pickup" {
  flock = logged([(7, Day { sample: 1.87 })])
  expect [6, 7, 19, 20].map(age => eaten_on(flock, age, 10_000, usual_appetite))
    == [2000, 2140, 2140, 0]
}

// The levels say 10% over by day 5. A sample on day 7 takes the curve 70% of the way to itself.
fn eaten_after_sample(sample: Weight) -> List<Int> {
  flock = logged([
    (0, Day { bin_reading: 7000 }),
    (5, Day { ..delivery(:starter, 9000), bin_reading: 4500 }),
    (7, Day { sample }),
  ])
  [6, 7].map(age => eaten_on(flock, age, 10_000, appetite_by(flock, 7)))
}

test "a sample that agrees with the levels counts only past them, and from its own day" {
  expect eaten_after_sample(1.87) == [2200, 2200] and eaten_after_sample(2.04) == [2200, 2280]
}

test "a sample that's on target, or light, doesn't undo levels that say more" {
  expect eaten_after_sample(1.70) == [2200, 2200] and eaten_after_sample(1.53) == [2200, 2046]
}

test "a large appetite that's measured after a heavy sample is on top of it" {
  // 12,270 lb went where 10,700 were expected.
  flock = logged([
    (7, Day { sample: 1.87, bin_reading: 7000 }),
    (12, Day { ..delivery(:starter, 9000), bin_reading: 3730 }),
  ])
  expect eaten_on(flock, 13, 10_000, appetite_by(flock, 13)) == 2354
}

test "birds that had nothing to eat aren't taken to have a small appetite" {
  // The 6,000 lb lasted three of these five days.
  flock = logged([(0, Day { bin_reading: 6000 }), (5, Day { bin_reading: 0 })])
  expect appetite_by(flock, 5).rate == 1000
}

test "bins that emptied sooner than expected still show a large appetite" {
  // 11,500 lb went where 10,000 were expected.
  flock = logged([
    (0, Day { bin_reading: 6000 }),
    (3, delivery(:starter, 5500)),
    (5, Day { bin_reading: 0 }),
  ])
  expect appetite_by(flock, 5).rate == 1100
}

type Truckload = Int where 1 <= it <= 4000
data FarmDay { truck: Truckload?, is_read: Bool }
type FarmDays = List<FarmDay> where it.size <= 20

test "birds that eat just what's expected whenever there's feed have the usual appetite" (
  days: FarmDays,
) {
  var level = 8000, pages = List<(Int, Day)>()
  for age, day in days {
    level = max(0, level + (day.truck else 0) - 2000)
    page = if day.truck is some(pounds) { delivery(:starter, pounds) } else { Day {} }

    // She logs the level now and then, and whenever the bins are empty.
    is_read = day.is_read or level == 0
    pages.push((age, Day { ..page, bin_reading: if is_read { level } else { none } }))
  }

  expect appetite_by(logged(pages), 20).rate == 1000
}

type Slip = Int where -9000 <= it <= 9000
type Gap = Int where 1 <= it <= 5
type Gaps = List<Gap> where 1 <= it.size <= 3

// The level is truly 5,000 lb each time, and the birds eat 2,200 lb a day where 2,000 is expected.
fn read_after(gaps: [Int], last_slip: Int = 0) -> Flock {
  var pages: List<(Int, Day)> = [(0, Day { bin_reading: 5000 })], age = 0
  for i, gap in gaps {
    age += gap
    came = 2200 * gap + if i == gaps.size - 1 { last_slip } else { 0 }
    page = if came > 0 { delivery(:starter, came) } else { Day {} }
    pages.push((age, Day { ..page, bin_reading: 5000 }))
  }

  logged(pages)
}

test "a large slip between two levels leaves the appetite as it was without them" (
  gaps: Gaps,
  slip: Slip,
) {
  last = gaps[gaps.size - 1]
  off = (max(0, 2200 * last + slip) - 2000 * last).abs()
  if off <= max(500 * last, 1000) { return }
  expect appetite_by(read_after(gaps, last_slip: slip), 20)
    == appetite_by(read_after(gaps[..gaps.size - 1]), 20)
}
