// Bends the company's target curve to one flock's sample weights.
import ./flock { Flock, agree_through }
import ./target { Age }

// A flock's weight in thousandths of its target. The limits keep one mistyped sample from wrecking
// the forecast.
pub type Bend = Int where 500 <= it <= 1500

pub const on_target = 1000

// A sample that's taken this many days after the last one counts as much as all those before it.
const days_of_equal_trust = 3

// The bend from the samples up to an age. Later ones aren't used, so the answer is what the book
// showed on that day.
pub fn bend_at(flock: Flock, age: Age) -> Bend {
  spec is_never_light = every day in 0..=age { (ratio_on(flock, day) else on_target) >= on_target }
  spec is_never_heavy = every day in 0..=age { (ratio_on(flock, day) else on_target) <= on_target }
  claim result == bend_from_samples(flock, age)
  claim if is_never_light { result >= on_target }
  claim if is_never_heavy { result <= on_target }

  var bend: Bend = on_target, last_weighed = 0
  for day in 0..age + 1 {
    invariant 0 <= last_weighed <= day and last_weighed == last_weighed_before(flock, day)
    invariant bend == if day == 0 { on_target } else { bend_from_samples(flock, day - 1) }

    ratio = ratio_on(flock, day) else continue
    bend = pulled_toward(bend, ratio, day - last_weighed)
    last_weighed = day
  }

  bend
}

// The curve starts on target, and moves only on a day with a sample. One that comes n days after
// the last closes n parts in n + 3 of the gap.
spec fn bend_from_samples(flock: Flock, age: Age) -> Int {
  if age == 0 { return 1000 }
  before = bend_from_samples(flock, age - 1)
  sample = flock.days[age]?.sample else return before
  ratio = (sample.units * 1000 / flock.setup.target.weight_at(age)).clamp(500, 1500)
  waited = age - last_weighed_before(flock, age)
  before + (ratio - before) * waited / (waited + 3)
}

// Placement counts as a weighing.
spec fn last_weighed_before(flock: Flock, age: Int) -> Int {
  require 0 <= age <= flock.days.size
  claim 0 <= result <= max(0, age - 1)

  if age == 0 { return 0 }
  if flock.days[age - 1]?.sample is none { last_weighed_before(flock, age - 1) } else { age - 1 }
}

// The harms would be a curve that takes no notice of a sample, and one that swings past it.
pub proof fn sample_pulls_the_curve(flock: Flock, age: Age, ratio: Bend) {
  require age > 0 and ratio_on(flock, age) == ratio

  spec before = bend_at(flock, age - 1)
  spec quarter_way = before + (ratio - before) / 4
  claim min(quarter_way, ratio) <= bend_at(flock, age) <= max(quarter_way, ratio)

  spec waited = age - last_weighed_before(flock, age)
  prove bend_at(flock, age) == pulled_toward(before, ratio, waited)
}

// A few dozen birds are only a rough guide to a house, so a sample pulls the curve part of the way.
// That's 70% after a week, and 25% after a day.
fn pulled_toward(bend: Bend, ratio: Bend, days_since: Age) -> Bend {
  claim min(bend, ratio) <= result <= max(bend, ratio)
  claim if days_since > 0 { (result - bend).abs() >= (ratio - bend).abs() / 4 }

  bend + (ratio - bend) * days_since / (days_since + days_of_equal_trust)
}

fn ratio_on(flock: Flock, age: Age) -> Bend? {
  spec target = flock.setup.target.weight_at(age)
  claim (result is none) == (flock.days[age]?.sample is none)
  claim if flock.days[age]?.sample is some(weight) and result is some(ratio) {
    if weight.units >= target { ratio >= on_target } else { ratio < on_target }
  }

  claim if flock.days[age]?.sample?.units == target { result == on_target }

  sample = try flock.days[age]?.sample
  (sample.units * on_target / flock.setup.target.weight_at(age)).clamp(500, 1500)
}

// One bird's weight on the bent curve, in hundredths of a pound.
pub fn weight_at(flock: Flock, age: Age) -> Int {
  spec exact = flock.setup.target.weight_at(age) * bend_at(flock, age)
  claim exact - 500 < result * 1000 <= exact + 500

  (flock.setup.target.weight_at(age) * bend_at(flock, age) + on_target / 2) / on_target
}

// A sample on day 0 doesn't count, since it leaves the curve at the company's figures.
pub fn is_weighed_by(flock: Flock, age: Age) -> Bool {
  flock.days[1..age + 1].any(day => day?.sample is not none)
}

// The harm would be a flock that's said to have been weighed and found on target, when every sample
// was at least 1% light, or every one was as heavy.
pub proof fn weighing_shows_on_the_curve(flock: Flock, age: Age) {
  spec is_always_light = every day in 0..=age { (ratio_on(flock, day) else 990) <= 990 }
  spec is_always_heavy = every day in 0..=age { (ratio_on(flock, day) else 1010) >= 1010 }
  claim if is_weighed_by(flock, age) and is_always_light { bend_at(flock, age) < 1000 }
  claim if is_weighed_by(flock, age) and is_always_heavy { bend_at(flock, age) > 1000 }

  if age > 0 {
    weighing_shows_on_the_curve(flock, age - 1)
    if ratio_on(flock, age) is some(ratio) { sample_pulls_the_curve(flock, age, ratio) }
  }
}

pub proof fn bend_ignores_later_pages(a: Flock, b: Flock, age: Age) {
  require agree_through(a, b, age)

  claim bend_at(a, age) == bend_at(b, age)
  claim last_weighed_before(a, age) == last_weighed_before(b, age)

  if age > 0 { bend_ignores_later_pages(a, b, age - 1) }
}
