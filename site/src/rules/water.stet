// Watches the water meter. Birds that are falling ill drink less a day or two before it shows.
import ./flock { Flock }
import ./target { Age, max_age }

pub const alarming_percent = 10

const days_looked_back = 7
const readings_used = 3

// The largest reading, scaled from the smallest intake to the largest.
const most_expected = 100_000 * 2000

// A day's drinking, and what the days before it would have led her to expect.
pub data Drop { age: Age, gallons: Int, expected: Int, percent: Int }

// Finds whether a day's drinking fell suddenly. Birds leave partway through the day of pickup, so
// that one is never flagged.
pub fn drop_at(flock: Flock, age: Age) -> Drop? {
  claim if result is some(drop) {
    drop.age == age
      and drop.gallons == flock.days[age]?.water
      and drop.expected == expected_gallons(flock, age)
  }

  claim if expected_gallons(flock, age) is some(expected)
      and flock.days[age]?.water is some(drunk) {
    (result is not none)
      == (age < flock.setup.pickup_age and expected > 0 and drunk * 10 <= expected * 9)
  }

  gallons = try flock.days[age]?.water
  expected = try expected_gallons(flock, age)
  if age >= flock.setup.pickup_age { return none }
  shortfall(age, gallons, expected)
}

fn shortfall(age: Age, gallons: Int, expected: Int) -> Drop? {
  if expected <= 0 or (expected - gallons) * 100 < expected * alarming_percent { return none }
  Drop { age, gallons, expected, percent: ((expected - gallons) * 100 + expected / 2) / expected }
}

// The drop that the alert shows. The book can't tell sick birds from a mended leak or the end of a
// hot spell, so no later reading ends it, and only she can.
pub fn current_drop(flock: Flock) -> Drop? {
  // The harms would be a flagged day that she's no longer told of, and an alert with no such day.
  claim every age in 0..=max_age {
    if flock.pickup is none and drop_at(flock, age) is not none and not flock.dismissed.has(age) {
      result is some(shown) and shown.age >= age
    }
  }

  claim if result is some(shown) {
    drop_at(flock, shown.age) == shown and not flock.dismissed.has(shown.age)
  }

  claim flock.pickup is none or result is none
  claim never panics

  if flock.pickup is not none { return none }
  drop_at(flock, try undismissed_days(flock).max())
}

// The flagged days that she hasn't dismissed.
pub fn undismissed_days(flock: Flock) -> List<Age> {
  claim every age in 0..=max_age {
    result.has(age) == (drop_at(flock, age) is not none and not flock.dismissed.has(age))
  }

  var ages = List<Age>()
  for age in 0..=max_age {
    if drop_at(flock, age) is not none and not flock.dismissed.has(age) { ages.push(age) }
  }

  ages
}

// Each of the last few readings is scaled to today's birds, for their number and their appetite.
// Taking the middle one means that a single hot day doesn't make the next look like a drop. Of two,
// it's the higher, since a false alarm costs less than a missed one.
pub fn expected_gallons(flock: Flock, age: Age) -> Int? {
  // An empty house is expected to drink nothing, so it's never flagged.
  claim if result is some(expected) and flock.live_at(age) == 0 { expected == 0 }
  claim if result is some(expected) { 0 <= expected <= most_expected }

  // Any reading in the last week is enough to go by, and what's expected is one of those.
  claim (result is none) == every earlier in max(0, age - 7)..age {
    flock.days[earlier]?.water is none or flock.live_at(earlier) == 0
  }

  claim if result is some(expected) {
    any earlier in max(0, age - 7)..age { is_scaled_from(flock, earlier, age, expected) }
  }

  var scaled = List<Int>()
  for earlier in max(0, age - days_looked_back)..age {
    invariant every reading in scaled { 0 <= reading <= most_expected }
    invariant every reading in scaled {
      any day in max(0, age - 7)..earlier { is_scaled_from(flock, day, age, reading) }
    }

    gallons = flock.days[earlier]?.water else continue
    thirst_then = thirst(flock, earlier)

    // Birds only ever leave, so it's the intake alone that can scale a reading up.
    prove flock.live_at(age) <= flock.live_at(earlier)
    if thirst_then > 0 { scaled.push(gallons * thirst(flock, age) / thirst_then) }
  }

  latest = scaled[max(0, scaled.size - readings_used)..].sorted()
  prove every reading in latest { scaled.has(reading) }
  latest.get(latest.size / 2)
}

spec fn is_scaled_from(flock: Flock, earlier: Age, age: Age, expected: Int) -> Bool {
  gallons = flock.days[earlier]?.water else return false
  flock.live_at(earlier) > 0 and expected == gallons * thirst(flock, age) / thirst(flock, earlier)
}

// Birds drink in step with what they eat. This has no unit, and is only for comparing two days.
fn thirst(flock: Flock, age: Age) -> Int { flock.live_at(age) * flock.setup.target.intake_at(age) }
