// Finds a delivery that may have been typed in the wrong field. The plan never goes back to an
// earlier feed, so one such slip changes every suggestion after it.
import ./bins
import ./feed { Feed }
import ./flock { Flock }
import ./outlook { Outlook }
import ./target { Age, max_age }

pub const days_allowed = 3

pub data EarlyFeed { feed: Feed, first_logged: Age }

// The logged feeds that the birds will eat, today or later, too long before they're due.
pub fn find_all(flock: Flock, outlook: Outlook, age_today: Int) -> List<EarlyFeed> {
  if outlook.plan.is_empty() { return [] }
  eaten = eaten_by_each_morning(flock, outlook)

  // The oldest feed is eaten first, so each one is a stretch of all the pounds that they'll eat.
  var found = List<EarlyFeed>(), end = 0
  for feed in Feed.all {
    start = end
    end += bins.delivered_of(flock, feed) + outlook.to_order_of(feed)
    first_logged = flock.first_delivery_of(feed) else continue
    for age in max(0, age_today)..flock.setup.pickup_age {
      (morning, night) = (eaten[age], eaten[age + 1])
      is_eaten = morning != night and morning < end and night > start
      if is_eaten and flock.setup.feed_at(min(age + days_allowed, max_age)).is_before(feed) {
        found.push(EarlyFeed { feed, first_logged })
        break
      }
    }
  }

  found
}

// For each age up to pickup, the feed that has gone into the bins, less what's still there. It
// follows the log and then the plan, since today may be in either.
fn eaten_by_each_morning(flock: Flock, outlook: Outlook) -> List<Int> {
  var eaten: List<Int> = [0], came: Int = flock.setup.opening_feed
  for age, level in outlook.levels {
    came += flock.days[age]?.delivered() else 0
    eaten.push(came - level)
  }

  for day in outlook.plan {
    came += day.delivered()
    eaten.push(came - day.closing())
  }

  eaten
}
