// Holds a flock against earlier ones. Every figure is for one age, and a flock that wasn't logged
// that far has no figure, rather than its last one.
import time { Date }
import ./bins
import ./flock { Flock, agree_through }
import ./growth
import ./target { Age }

pub type Measure = weight | losses | water | feed

// One measure of a flock at one age:
// - weight is a bird's, in hundredths of a pound;
// - losses are those so far, in hundredths of a percent of the birds placed;
// - water is that day's, in tenths of a gallon for a thousand birds;
// - feed is what's been eaten so far, in hundredths of a pound for each bird placed.
//
// The birds leave partway through the day of pickup, unfed, so it has no figure for water or feed.
pub fn figure(flock: Flock, measure: Measure, age: Age) -> Int? {
  claim is_logged_as_far_as(flock, age) or result is none
  claim if measure is :losses and is_logged_as_far_as(flock, age) {
    result
      == share(flock.days[..age + 1].sum(day => day?.lost() else 0), flock.setup.placed, 10_000)
  }

  claim if measure is :weight and is_logged_as_far_as(flock, age) {
    if any day in 1..=age { flock.days[day]?.sample is not none } {
      result == growth.weight_at(flock, age)
    } else {
      result is none
    }
  }

  claim if measure is :water {
    if flock.days[age]?.water is some(gallons) and age < flock.setup.pickup_age {
      result == share(gallons, flock.live_at(age), 10_000)
    } else {
      result is none
    }
  }

  claim if measure is :feed and is_logged_as_far_as(flock, age) {
    eaten = bins.eaten_by(flock, age)
    if eaten > 0 and age < flock.setup.pickup_age {
      result == share(eaten, flock.setup.placed, 100)
    } else {
      result is none
    }
  }

  claim never panics

  if age > try flock.last_logged() { return none }
  match measure {
    :weight => if growth.is_weighed_by(flock, age) { growth.weight_at(flock, age) } else { none }
    :losses => share(flock.lost_by(age), flock.setup.placed, 10_000)
    :water | :feed if age == flock.setup.pickup_age => none
    :water => share(try flock.days[age]?.water, flock.live_at(age), 10_000)
    :feed => {
      eaten = bins.eaten_by(flock, age)
      if eaten > 0 { share(eaten, flock.setup.placed, 100) } else { none }
    }
  }
}

spec fn is_logged_as_far_as(flock: Flock, age: Age) -> Bool {
  any later in age..flock.days.size { flock.days[later] is not none }
}

// The harm would be a flock that looks better or worse at one age for what it did later.
pub proof fn later_pages_are_ignored(a: Flock, b: Flock, measure: Measure, age: Age) {
  require agree_through(a, b, age) and is_logged_as_far_as(a, age) and is_logged_as_far_as(b, age)

  claim figure(a, measure, age) == figure(b, measure, age)

  growth.bend_ignores_later_pages(a, b, age)
  bins.eaten_ignores_later_pages(a, b, age)
}

fn share(part: Int, whole: Int, scale: Int) -> Int? {
  claim (result is none) == (whole <= 0)
  claim if result is some(nearest) and part * scale >= 0 {
    2 * (nearest * whole - part * scale).abs() <= whole
  }

  if whole > 0 { (part * scale + whole / 2) / whole } else { none }
}

// `earlier` has a figure, or none, for each of the earlier flocks in turn.
pub data Comparison { own: Int?, earlier: List<Int?> }

pub fn compare(flock: Flock, earlier: [Flock], measure: Measure, age: Age) -> Comparison {
  claim result.own == figure(flock, measure, age) and result.earlier.size == earlier.size
  claim every i, other in earlier { result.earlier[i] == figure(other, measure, age) }

  Comparison {
    own: figure(flock, measure, age),
    earlier: earlier.map(other => figure(other, measure, age)),
  }
}

// The average of the earlier flocks that have a figure.
pub fn Comparison.average(self) -> Int? {
  spec total = @earlier.sum(figure => figure else 0)
  spec count = @earlier.count(figure => figure is not none)
  claim (result is none) == (count == 0)
  claim if result is some(mean) and total >= 0 { 2 * (mean * count - total).abs() <= count }

  known = @earlier.filter_map(figure => figure)
  share(known.sum(), known.size, 1)
}

pub fn Comparison.difference(self) -> Int? {
  claim if @own is some(own) and @average() is some(mean) {
    result == own - mean
  } else {
    result is none
  }

  (try @own) - (try @average())
}

// One flock's row in the side-by-side table.
pub data Standing {
  name: Text,
  placed_on: Date,
  weight: Int?,
  losses: Int?,
  water: Int?,
  feed: Int?,
}

// The flock's own row comes first, and then one for each earlier flock in turn.
pub fn side_by_side(flock: Flock, earlier: [Flock], age: Age) -> List<Standing> {
  claim result.size == 1 + earlier.size and is_standing_of(result[0], flock, age)
  claim every i, other in earlier { is_standing_of(result[1 + i], other, age) }

  weight = compare(flock, earlier, :weight, age)
  losses = compare(flock, earlier, :losses, age)
  water = compare(flock, earlier, :water, age)
  feed = compare(flock, earlier, :feed, age)
  List.filled_by(1 + earlier.size, place => {
    setup = if place == 0 { flock.setup } else { earlier[place - 1].setup }
    Standing {
      name: setup.name,
      placed_on: setup.placed_on,
      weight: weight.figure_at(place),
      losses: losses.figure_at(place),
      water: water.figure_at(place),
      feed: feed.figure_at(place),
    }
  })
}

fn Comparison.figure_at(self, place: Int) -> Int? {
  if place == 0 { @own } else { @earlier[place - 1] }
}

spec fn is_standing_of(row: Standing, flock: Flock, age: Age) -> Bool {
  row.name == flock.setup.name
    and row.placed_on == flock.setup.placed_on
    and row.weight == figure(flock, :weight, age)
    and row.losses == figure(flock, :losses, age)
    and row.water == figure(flock, :water, age)
    and row.feed == figure(flock, :feed, age)
}
