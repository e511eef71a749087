// Works out what has been in the bins, from the deliveries, the readings and what the birds eat.
import ./appetite {
  Appetite, appetite_by, appetite_ignores_later_pages, eaten_on, meal_ignores_later_pages,
}
import ./day { Day, came_on }
import ./feed { Feed, Load, earlier_feed_in }
import ./flock { Flock, agree_through }
import ./target { Age }

part proofs/bins

// What was in the bins at the end of each day up to `age`.
pub fn levels_through(flock: Flock, age: Age) -> List<Size> {
  claim result.size == age + 1 and follows_the_log(result, flock)
  claim never panics
  claim every level in result { level <= 1_000_000 + 4_000_000 * (age + 1) }

  // A reading always wins over the estimate.
  claim every day in 0..=age {
    if flock.days[day]?.bin_reading is some(reading) { result[day] == reading }
  }

  appetite = appetite_by(flock, age)
  var levels = List<Size>(), level: Size = flock.setup.opening_feed
  for day in 0..=age {
    invariant level <= 1_000_000 + 4_000_000 * day
    invariant level == (levels.last() else flock.setup.opening_feed)
    invariant every past, closing in levels { closing == level_by_log(flock, past, appetite) }

    eaten = eaten_on(flock, day, flock.live_at(day), appetite)
    level = flock.days[day]?.bin_reading else max(0, level + flock.delivered_on(day) - eaten)
    levels.push(level)
  }

  levels
}

pub spec fn follows_the_log(levels: [Size], flock: Flock) -> Bool {
  levels.size <= flock.days.size and every age, level in levels {
    level == level_by_log(flock, age, appetite_by(flock, levels.size - 1))
  }
}

// A day ends at its reading. With none, it ends at the night before's level, plus its deliveries
// and less what that day's birds ate, or else empty.
spec fn level_by_log(flock: Flock, age: Age, appetite: Appetite) -> Int {
  if flock.days[age]?.bin_reading is some(reading) { return reading }
  before = if age == 0 { flock.setup.opening_feed } else { level_by_log(flock, age - 1, appetite) }
  max(0, before + came_on(flock.days[age]) - eaten_on(flock, age, flock.live_at(age), appetite))
}

// What a day opened with, as it stood the night before, so that its own page can't change it.
fn opening_on(flock: Flock, age: Age) -> Size {
  if age == 0 { flock.setup.opening_feed } else { levels_through(flock, age - 1)[age - 1] }
}

// By the book, a day's birds needed more than was there that morning or came that day.
pub fn fell_short_on(flock: Flock, age: Age) -> Bool {
  eaten = eaten_on(flock, age, flock.live_at(age), appetite_by(flock, age))
  opening_on(flock, age) + flock.delivered_on(age) < eaten
}

// The pounds of other feeds than Withdrawal that were there one morning, or came that day.
pub fn earlier_feed_on(flock: Flock, age: Age) -> Int {
  withdrawal = flock.days[..age].sum(withdrawal_on)
  max(0, opening_on(flock, age) - withdrawal) + earlier_feed_in(flock.days[age]?.loads else [])
}

fn withdrawal_on(day: Day?) -> Int {
  if day is some(page) { feed.total_of(page.loads, :withdrawal) } else { 0 }
}

// All the feed that has gone into the bins by the end of a day, less what's still there.
pub fn eaten_by(flock: Flock, age: Age) -> Int {
  spec came = flock.days[..age + 1].sum(came_on)
  claim result + level_by_log(flock, age, appetite_by(flock, age))
    == flock.setup.opening_feed + came

  claim never panics

  delivered = flock.days[..age + 1].sum(day => day?.delivered() else 0)
  flock.setup.opening_feed + delivered - levels_through(flock, age)[age]
}

// Which feeds make up what's in the bins, from the bottom up. The oldest feed is eaten first, so
// what's left is the newest.
pub fn contents(flock: Flock, stock: Size) -> List<Load> {
  claim result.sum(layer => layer.pounds) == stock

  var layers = List<Load>(), left = stock
  for kind in [Feed.withdrawal, :finisher, :grower] {
    invariant layers.sum(layer => layer.pounds) + left == stock

    pounds = min(left, delivered_of(flock, kind))
    if pounds > 0 {
      layers.push(Load { feed: kind, pounds })
      left -= pounds
    }
  }

  if left > 0 { layers.push(Load { feed: :starter, pounds: left }) }
  layers.reverse()
  layers
}

// What the bins had at placement counts as Starter.
pub fn delivered_of(flock: Flock, kind: Feed) -> Int {
  loads = flock.days.flat_map(day => day?.loads else [])
  opening = if kind is :starter { flock.setup.opening_feed } else { 0 }
  opening + feed.total_pounds(loads.filter(load => load.feed == kind))
}
