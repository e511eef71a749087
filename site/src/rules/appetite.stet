// Works out what a flock eats, from its curve and from the feed that went between its bin readings.
import ./day { Day, came_on }
import ./feed { Pounds }
import ./flock { Flock, agree_through }
import ./growth { Bend }
import ./target { Age, max_age }

part proofs/appetite

// What a flock eats, in thousandths of what its number and its size would suggest. The limits keep
// a run of small slips in the log from wrecking the forecast.
pub type Rate = Int where 750 <= it <= 1250

// The rate that the bin levels measured, and the curve's average bend on the days that they cover.
pub data Appetite { rate: Rate = 1000, bend: Bend = growth.on_target }

const usual_appetite = Appetite {}

// The levels can show that birds are heavy before a sample does. So as the curve bends the same
// way, the rate gives up that much, until it's the usual one.
pub fn Appetite.rate_at(self, bend: Bend) -> Rate {
  // The harm would be one story that's counted twice. The birds are fed for just the larger of the
  // two, to within the rounding of a rate.
  spec by_levels = @rate * @bend
  spec by_samples = 1000 * bend
  claim if @rate >= 1000 and bend >= @bend {
    0 <= max(by_levels, by_samples) - result * bend < bend
  }

  claim if @rate <= 1000 and bend <= @bend {
    0 <= min(by_levels, by_samples) - result * bend < bend
  }

  // Stories that differ both count.
  claim if (@rate >= 1000 and bend <= @bend) or (@rate <= 1000 and bend >= @bend) {
    result == @rate
  }

  (@rate * @bend / bend).clamp(min(@rate, 1000), max(@rate, 1000))
}

// The pounds that some birds eat in a day. They're taken off feed for the day of pickup.
pub fn eaten_on(flock: Flock, age: Age, birds: Int, appetite: Appetite) -> Int {
  // The intake is for a thousand birds, and the bend and the rate are in thousandths.
  spec bent = growth.bend_at(flock, age)
  spec exact = birds * flock.setup.target.intake_at(age) * bent * appetite.rate_at(bent)
  claim if age >= flock.setup.pickup_age { result == 0 }
  claim if age < flock.setup.pickup_age and birds >= 0 {
    (result * 1_000_000_000 - exact).abs() <= 500_000_000
  }

  claim if 0 <= birds <= 200_000 { 0 <= result <= 750_000 }

  if age >= flock.setup.pickup_age { return 0 }
  by_target = birds * flock.setup.target.intake_at(age)
  bend = growth.bend_at(flock, age)
  (by_target * bend * appetite.rate_at(bend) + 500_000_000) / 1_000_000_000
}

// Compares the feed that really went, between the first reading and the last one up to `age`, with
// what was expected to go. It leaves out a stretch that disagrees with the log.
pub fn appetite_by(flock: Flock, age: Age) -> Appetite {
  claim result.rate == rate_by_log(flock, age) and result.bend == bend_by_log(flock, age)
  claim never panics

  readings = readings_by(flock, age)
  if readings.size < 2 { return usual_appetite }

  var really = 0, expected = 0, bent = 0
  for i in 1..readings.size {
    invariant really == went_over(flock, readings[..i])
    invariant expected == expected_over(flock, readings[..i])
    invariant bent == bent_over(flock, readings[..i])

    stretch = stretch_of(flock, readings[i - 1], readings[i])
    if stretch.disagrees(flock.setup.bin_space) { continue }
    really += stretch.went
    expected += stretch.expected
    bent += stretch.bent
  }

  // Bins are read by eye. Adding half their size to both sides mutes the error in a short stretch.
  ballast = flock.setup.bin_space / 2
  Appetite {
    rate: ((really + ballast) * 1000 / (expected + ballast)).clamp(750, 1250),
    bend: if expected > 0 { bent / expected } else { growth.on_target },
  }
}

// These two are appetite_by again, without its loops, so that a proof can hold one flock's against
// another's.
spec fn rate_by_log(flock: Flock, age: Age) -> Int {
  readings = readings_in(flock.days[..age + 1])
  if readings.size < 2 { return 1000 }
  half = flock.setup.bin_space / 2
  (1000 * (went_over(flock, readings) + half) / (expected_over(flock, readings) + half)).clamp(
    750,
    1250,
  )
}

spec fn bend_by_log(flock: Flock, age: Age) -> Int {
  readings = readings_in(flock.days[..age + 1])
  expected = expected_over(flock, readings)
  if expected > 0 { bent_over(flock, readings) / expected } else { 1000 }
}

// These three add up the stretches from each reading to the next that agree with the log.
spec fn went_over(flock: Flock, readings: [Reading]) -> Int {
  claim result.abs() <= 300_000_000 * readings.size

  last = readings.size - 1
  if last < 1 { return 0 }
  (from, to) = (readings[last - 1], readings[last])
  went_over(flock, readings[..last])
    + if agrees_with_log(flock, from, to) { went_between(flock, from, to) } else { 0 }
}

spec fn expected_over(flock: Flock, readings: [Reading]) -> Int {
  claim 0 <= result <= 60_000_000 * readings.size

  last = readings.size - 1
  if last < 1 { return 0 }
  (from, to) = (readings[last - 1], readings[last])
  expected_over(flock, readings[..last])
    + if agrees_with_log(flock, from, to) { expected_between(flock, from.age, to.age) } else { 0 }
}

spec fn bent_over(flock: Flock, readings: [Reading]) -> Int {
  claim 500 * expected_over(flock, readings) <= result <= 1500 * expected_over(flock, readings)

  last = readings.size - 1
  if last < 1 { return 0 }
  (from, to) = (readings[last - 1], readings[last])
  bent_over(flock, readings[..last])
    + if agrees_with_log(flock, from, to) { bent_between(flock, from.age, to.age) } else { 0 }
}

// The days of two levels in a row, and how far the feed that went is from what was expected.
pub data Disagreement { first: Age, last: Age, pounds: Int }

// This is of the latest two levels up to `age`.
pub fn disagreement_by(flock: Flock, age: Age) -> Disagreement? {
  spec read = readings_in(flock.days[..age + 1])
  claim (result is none)
    == (read.size < 2 or agrees_with_log(flock, read[read.size - 2], read[read.size - 1]))

  readings = readings_by(flock, age)
  if readings.size < 2 { return none }
  (from, to) = (readings[readings.size - 2], readings[readings.size - 1])
  stretch = stretch_of(flock, from, to)
  if not stretch.disagrees(flock.setup.bin_space) { return none }
  Disagreement { first: from.age, last: to.age, pounds: stretch.difference() }
}

// The feed that went is within a quarter of what was expected, or a tenth of what the bins hold.
spec fn agrees_with_log(flock: Flock, from: Reading, to: Reading) -> Bool {
  expected = expected_between(flock, from.age, to.age)
  off = (went_between(flock, from, to) - expected).abs()
  4 * off <= expected or 10 * off <= flock.setup.bin_space
}

// The harm would be a slip in the log that's taken for the birds' appetite.
pub proof fn disagreement_leaves_the_appetite(flock: Flock, age: Age) {
  require age > 0 and disagreement_by(flock, age) is not none

  claim appetite_by(flock, age) == appetite_by(flock, age - 1)
}

// The feed from one reading to the next. `bent` adds up each day's expected feed times its bend.
data Stretch { went: Int, expected: Int, bent: Int }

fn stretch_of(flock: Flock, from: Reading, to: Reading) -> Stretch {
  claim result.went == went_between(flock, from, to)
  claim result.expected == expected_between(flock, from.age, to.age)
  claim result.bent == bent_between(flock, from.age, to.age)

  var went = from.level - to.level, expected = 0, bent = 0
  for day in from.age + 1..to.age + 1 {
    invariant went == from.level - to.level + delivered_between(flock, from.age, day - 1)
    invariant expected == expected_between(flock, from.age, day - 1)
    invariant bent == bent_between(flock, from.age, day - 1)

    eaten = eaten_on(flock, day, flock.live_at(day), usual_appetite)
    went += flock.delivered_on(day)
    expected += eaten
    bent += eaten * growth.bend_at(flock, day)
  }

  // Birds that ran out may have wanted more than they got.
  if from.level == 0 or to.level == 0 { went = max(went, expected) }
  Stretch { went, expected, bent }
}

fn Stretch.difference(self) -> Int { (@went - @expected).abs() }

// A difference this large is more likely a slip in the log than a change in the birds.
fn Stretch.disagrees(self, bin_space: Size) -> Bool {
  @difference() > max(@expected / 4, bin_space / 10)
}

// A stretch that begins or ends with the bins empty never counts for less than was expected.
spec fn went_between(flock: Flock, from: Reading, to: Reading) -> Int {
  went = from.level + delivered_between(flock, from.age, to.age) - to.level
  if from.level > 0 and to.level > 0 { return went }
  max(went, expected_between(flock, from.age, to.age))
}

// These three go from the end of one day to the end of another.
spec fn delivered_between(flock: Flock, first: Age, last: Age) -> Int {
  claim 0 <= result <= 4_000_000 * last

  if last <= first {
    0
  } else {
    delivered_between(flock, first, last - 1) + came_on(flock.days[last])
  }
}

spec fn expected_between(flock: Flock, first: Age, last: Age) -> Int {
  claim 0 <= result <= 750_000 * last

  if last <= first { return 0 }
  expected_between(flock, first, last - 1)
    + eaten_on(flock, last, flock.live_at(last), usual_appetite)
}

spec fn bent_between(flock: Flock, first: Age, last: Age) -> Int {
  spec expected = expected_between(flock, first, last)
  claim 500 * expected <= result <= 1500 * expected

  if last <= first { return 0 }
  eaten = eaten_on(flock, last, flock.live_at(last), usual_appetite)
  bent_between(flock, first, last - 1) + eaten * growth.bend_at(flock, last)
}

data Reading { age: Age, level: Pounds }

fn readings_by(flock: Flock, age: Age) -> List<Reading> {
  claim result == readings_in(flock.days[..age + 1])

  var readings = List<Reading>()
  for day in 0..age + 1 {
    if flock.days[day]?.bin_reading is some(level) { readings.push(Reading { age: day, level }) }
  }

  readings
}

spec fn readings_in(days: [Day?]) -> [Reading] {
  require days.size <= max_age + 1
  claim result.size <= days.size and every reading in result { reading.age < days.size }

  if days.is_empty() { return [] }
  age: Age = days.size - 1
  level = days[age]?.bin_reading else return readings_in(days[..age])
  readings_in(days[..age]) + [Reading { age, level }]
}
