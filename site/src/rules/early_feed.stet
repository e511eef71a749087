// Finds a delivery or a booking that may have been typed in the wrong field. The plan never goes
// back to an earlier feed, so one such slip changes every suggestion after it.
import ./bins
import ./feed { Feed, total_of }
import ./flock { Flock }
import ./outlook { Outlook }
import ./setup { Setup }
import ./target { Age, max_age }

pub const days_allowed = 3

// `booked` is the day of the feed's first booking, if that's too early itself.
pub data EarlyFeed { feed: Feed, first_logged: Age?, booked: Age? }

// The logged or booked feeds that the birds will eat, today or later, too long before they're due.
pub fn find_all(flock: Flock, outlook: Outlook, age_today: Int) -> List<EarlyFeed> {
  if outlook.plan.is_empty() { return [] }
  eaten = eaten_by_each_morning(flock, outlook)

  // The oldest feed is eaten first, so each one is a stretch of all the pounds that they'll eat.
  var found = List<EarlyFeed>(), end = 0
  for feed in Feed.all {
    start = end
    logged = bins.delivered_of(flock, feed)
    end += logged + outlook.booked_of(feed) + outlook.to_order_of(feed)
    if not is_early(flock.setup, feed, eaten, start, end, age_today) { continue }

    var booked: Age? = none
    if outlook.plan.find_where(day => day.need.has_booked(feed)) is some(i) {
      before = start + logged + outlook.plan[..i].sum(day => total_of(day.loads, feed))
      if is_early(flock.setup, feed, eaten, before, end, age_today) {
        booked = outlook.plan[i].need.age
      }
    }

    first_logged = flock.first_delivery_of(feed)
    if first_logged is not none or booked is not none {
      found.push(EarlyFeed { feed, first_logged, booked })
    }
  }

  found
}

// Whether any of the pounds from `start` to `end` will be eaten too long before `feed` is due.
fn is_early(setup: Setup, feed: Feed, eaten: [Int], start: Int, end: Int, age_today: Int) -> Bool {
  for age in max(0, age_today)..setup.pickup_age {
    (morning, night) = (eaten[age], eaten[age + 1])
    is_eaten = morning != night and morning < end and night > start
    if is_eaten and setup.feed_at(min(age + days_allowed, max_age)).is_before(feed) { return true }
  }

  false
}

// For each age up to pickup, the feed that has gone into the bins, less what's still there. It
// follows the log and then the plan, since today may be in either.
fn eaten_by_each_morning(flock: Flock, outlook: Outlook) -> List<Int> {
  var eaten: List<Int> = [0], came: Int = flock.setup.opening_feed
  for age, level in outlook.levels {
    came += flock.delivered_on(age)
    eaten.push(came - level)
  }

  for day in outlook.plan {
    came += day.delivered()
    eaten.push(came - day.closing())
  }

  eaten
}
