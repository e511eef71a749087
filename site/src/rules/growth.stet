// Bends the company's target curve to one flock's sample weights.
import ./flock { Flock }
import ./target { Age }

// A flock's weight in thousandths of its target. The limits keep one mistyped sample from wrecking
// the forecast.
pub type Bend = Int where 500 <= it <= 1500

pub const on_target = 1000

// A sample that's taken this many days after the last one counts as much as all those before it.
const days_of_equal_trust = 3

// The bend from the samples up to an age. Later ones aren't used, so the answer is what the book
// showed on that day.
pub fn bend_at(flock: Flock, age: Age) -> Bend {
  spec is_never_light = every day in 0..=age { (ratio_on(flock, day) else on_target) >= on_target }
  spec is_never_heavy = every day in 0..=age { (ratio_on(flock, day) else on_target) <= on_target }
  claim if is_never_light { result >= on_target }
  claim if is_never_heavy { result <= on_target }

  var bend: Bend = on_target, last_weighed = 0
  for day in 0..=age {
    invariant 0 <= last_weighed <= day

    ratio = ratio_on(flock, day) else continue
    bend = pulled_toward(bend, ratio, day - last_weighed)
    last_weighed = day
  }

  bend
}

// A few dozen birds are only a rough guide to a house, so a sample pulls the curve part of the way.
// That's 70% after a week, and 25% after a day.
fn pulled_toward(bend: Bend, ratio: Bend, days_since: Age) -> Bend {
  claim min(bend, ratio) <= result <= max(bend, ratio)

  bend + (ratio - bend) * days_since / (days_since + days_of_equal_trust)
}

fn ratio_on(flock: Flock, age: Age) -> Bend? {
  spec target = flock.setup.target.weight_at(age)
  claim (result is none) == (flock.days[age]?.sample is none)
  claim if flock.days[age]?.sample is some(weight) and result is some(ratio) {
    if weight.units >= target { ratio >= on_target } else { ratio < on_target }
  }

  claim if flock.days[age]?.sample?.units == target { result == on_target }

  sample = try flock.days[age]?.sample
  (sample.units * on_target / flock.setup.target.weight_at(age)).clamp(500, 1500)
}

// One bird's weight on the bent curve, in hundredths of a pound.
pub fn weight_at(flock: Flock, age: Age) -> Int {
  (flock.setup.target.weight_at(age) * bend_at(flock, age) + on_target / 2) / on_target
}

pub fn is_weighed_by(flock: Flock, age: Age) -> Bool {
  flock.days[..age + 1].any(day => day?.sample is not none)
}
