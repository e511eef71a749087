// Watches the water meter. Birds that are falling ill drink less a day or two before it shows.
import ./flock { Flock }
import ./target { Age }

pub const alarming_percent = 10

const days_looked_back = 3

// A day's drinking, and what the days before it would have led her to expect.
pub data Drop { age: Age, gallons: Int, expected: Int, percent: Int }

// Finds whether a day's drinking fell suddenly. Birds leave partway through the day of pickup, so
// that one is never flagged.
pub fn drop_at(flock: Flock, age: Age) -> Drop? {
  claim if result is some(drop) {
    drop.gallons == flock.days[age]?.water and drop.expected == expected_gallons(flock, age)
  }

  claim if expected_gallons(flock, age) is some(expected)
      and flock.days[age]?.water is some(drunk) {
    (result is not none)
      == (age < flock.setup.pickup_age and expected > 0 and drunk * 10 <= expected * 9)
  }

  gallons = try flock.days[age]?.water
  expected = try expected_gallons(flock, age)
  if age >= flock.setup.pickup_age or expected <= 0 { return none }
  if (expected - gallons) * 100 < expected * alarming_percent { return none }
  Drop { age, gallons, expected, percent: ((expected - gallons) * 100 + expected / 2) / expected }
}

// A drop is still news until a later reading shows that the birds are drinking again.
pub fn current_drop(flock: Flock) -> Drop? {
  if flock.pickup is not none { return none }
  drop_at(flock, try flock.days.find_last_where(day => day?.water is not none))
}

// Each of the last few readings is scaled to today's birds, for their number and their appetite.
// Taking the middle one means that a single hot day doesn't make the next look like a drop.
pub fn expected_gallons(flock: Flock, age: Age) -> Int? {
  var scaled = List<Int>()
  for earlier in max(0, age - days_looked_back)..age {
    gallons = flock.days[earlier]?.water else continue
    thirst_then = thirst(flock, earlier)
    if thirst_then > 0 { scaled.push(gallons * thirst(flock, age) / thirst_then) }
  }

  scaled.sort()
  scaled.get(scaled.size / 2)
}

// Birds drink in step with what they eat. This has no unit, and is only for comparing two days.
fn thirst(flock: Flock, age: Age) -> Int { flock.live_at(age) * flock.setup.target.intake_at(age) }
