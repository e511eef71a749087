// Holds a flock against earlier ones. Every figure is for one age, and a flock that wasn't logged
// that far has no figure, rather than its last one.
import ./bins
import ./flock { Flock, agree_through }
import ./growth
import ./target { Age }

pub type Measure = weight | losses | water | feed

// One measure of a flock at one age:
// - weight is a bird's, in hundredths of a pound;
// - losses are those so far, in hundredths of a percent of the birds placed;
// - water is that day's, in tenths of a gallon for a thousand birds;
// - feed is what's been eaten so far, in hundredths of a pound for each bird placed.
pub fn figure(flock: Flock, measure: Measure, age: Age) -> Int? {
  claim is_logged_as_far_as(flock, age) or result is none
  claim if measure is :losses and is_logged_as_far_as(flock, age) {
    result
      == share(flock.days[..age + 1].sum(day => day?.lost() else 0), flock.setup.placed, 10_000)
  }

  claim if measure is :weight and is_logged_as_far_as(flock, age) {
    if any day in 0..=age { flock.days[day]?.sample is not none } {
      result == growth.weight_at(flock, age)
    } else {
      result is none
    }
  }

  claim if measure is :water {
    if flock.days[age]?.water is some(gallons) {
      result == share(gallons, flock.live_at(age), 10_000)
    } else {
      result is none
    }
  }

  claim if measure is :feed and is_logged_as_far_as(flock, age) {
    eaten = bins.eaten_by(flock, age)
    if eaten > 0 { result == share(eaten, flock.setup.placed, 100) } else { result is none }
  }

  if age > try flock.last_logged() { return none }
  match measure {
    :weight => if growth.is_weighed_by(flock, age) { growth.weight_at(flock, age) } else { none }
    :losses => share(flock.lost_by(age), flock.setup.placed, 10_000)
    :water => share(try flock.days[age]?.water, flock.live_at(age), 10_000)
    :feed => {
      eaten = bins.eaten_by(flock, age)
      if eaten > 0 { share(eaten, flock.setup.placed, 100) } else { none }
    }
  }
}

spec fn is_logged_as_far_as(flock: Flock, age: Age) -> Bool {
  any later in age..flock.days.size { flock.days[later] is not none }
}

// The harm would be a flock that looks better or worse at one age for what it did later.
pub proof fn later_pages_are_ignored(a: Flock, b: Flock, measure: Measure, age: Age) {
  require agree_through(a, b, age) and is_logged_as_far_as(a, age) and is_logged_as_far_as(b, age)

  claim figure(a, measure, age) == figure(b, measure, age)

  growth.bend_ignores_later_pages(a, b, age)
  bins.eaten_ignores_later_pages(a, b, age)
}

fn share(part: Int, whole: Int, scale: Int) -> Int? {
  claim (result is none) == (whole <= 0)
  claim if result is some(nearest) and part * scale >= 0 {
    2 * (nearest * whole - part * scale).abs() <= whole
  }

  if whole > 0 { (part * scale + whole / 2) / whole } else { none }
}

// `earlier` has a figure, or none, for each of the earlier flocks in turn.
pub data Comparison { own: Int?, earlier: List<Int?> }

pub fn compare(flock: Flock, earlier: [Flock], measure: Measure, age: Age) -> Comparison {
  claim result.own == figure(flock, measure, age) and result.earlier.size == earlier.size
  claim every i, other in earlier { result.earlier[i] == figure(other, measure, age) }

  Comparison {
    own: figure(flock, measure, age),
    earlier: earlier.map(other => figure(other, measure, age)),
  }
}

// The average of the earlier flocks that have a figure.
pub fn Comparison.average(self) -> Int? {
  known = @earlier.filter_map(figure => figure)
  share(known.sum(), known.size, 1)
}

pub fn Comparison.difference(self) -> Int? { (try @own) - (try @average()) }
