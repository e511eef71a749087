// The loads that she has booked with the mill. A booking has only its date and its feed. Whether it
// counts is worked out afresh from the log, the setup and the day, so none of those can change it.
import time { Date }
import ./day { Loads }
import ./feed { Feed, Load }
import ./flock { Flock }
import ./target { Age, max_age }

pub type BookedLoads = Loads where not it.is_empty()

// Why a booking doesn't count, or wouldn't.
pub type Obstacle =
  | filled
  | before_placement
  | not_before_pickup
  | has_bin_level
  | gone_by
  | behind_the_log(latest: Feed)
  | out_of_order_with(other: Date)

pub data SetAside { date: Date, loads: List<Load>, why: Obstacle }

// The truck may have come on its day, and only not been logged.
pub fn SetAside.may_have_come(self) -> Bool { @why is :gone_by | :has_bin_level }

// This leaves the other bookings out of it.
pub fn find_obstacle(flock: Flock, age: Int, loads: [Load], today: Date) -> Obstacle? {
  claim (result is some(:filled)) == is_filled(flock, age)
  claim (result is none) == can_count(flock, age, loads, today)

  if is_filled(flock, age) { return :filled }
  if age < 0 { return :before_placement }
  if age >= flock.setup.pickup_age { return :not_before_pickup }
  if flock.days[age]?.bin_reading is not none { return :has_bin_level }
  if age < flock.day_reached(today) or flock.pickup is not none { return :gone_by }

  latest = flock.latest_feed()
  if loads.any(load => load.feed.is_before(latest)) { :behind_the_log(latest) } else { none }
}

pub spec fn can_count(flock: Flock, age: Int, loads: [Load], today: Date) -> Bool {
  flock.pickup is none
    and max(0, flock.setup.age_on(today)) <= age < flock.setup.pickup_age
    and (flock.days[age] is not some(page) or (page.loads.is_empty() and page.bin_reading is none))
    and (every later in age + 1..=max_age { flock.days[later] is none })
    and every load in loads { Int(flock.latest_feed()) <= Int(load.feed) }
}

fn is_filled(flock: Flock, age: Int) -> Bool {
  claim result == (0 <= age <= max_age and flock.days[age] is some(page) and page.loads.size > 0)

  flock.days.get(age) is some(some(page)) and not page.loads.is_empty()
}

pub fn are_in_order(earlier: [Load], later: [Load]) -> Bool {
  claim result == every a in earlier {
    every b in later { Int(a.feed) <= Int(b.feed) }
  }

  earlier.all(a => later.all(b => not b.feed.is_before(a.feed)))
}

// For each day before pickup, the loads of the booking that counts on it, if there is one.
pub fn counted(flock: Flock, today: Date) -> List<Loads> {
  claim result.size == flock.setup.pickup_age
  claim every age, loads in result { loads == counted_on(flock, today, age, result[..age]) }
  claim every age, loads in result { loads.is_empty() or can_count(flock, age, loads, today) }
  claim every later in 0..result.size {
    every earlier in 0..later { are_in_order(result[earlier], result[later]) }
  }

  var days = List<Loads>()
  for age in 0..flock.setup.pickup_age {
    loads: Loads = flock.bookings.get(flock.setup.date_at(age)) else []
    counts = not loads.is_empty()
      and find_obstacle(flock, age, loads, today) is none
      and days.all(earlier => are_in_order(earlier, loads))
    days.push(if counts { loads } else { [] })
  }

  days
}

// A booking counts in full or not at all.
spec fn counted_on(flock: Flock, today: Date, age: Age, days_before: [Loads]) -> [Load] {
  loads = flock.bookings.get(flock.setup.date_at(age)) else return []
  is_in_order = every earlier in days_before { are_in_order(earlier, loads) }
  if can_count(flock, age, loads, today) and is_in_order { loads } else { [] }
}

// An open flock's unfilled bookings that don't count, by date.
pub fn set_aside(flock: Flock, today: Date) -> List<SetAside> {
  if flock.pickup is not none { return [] }
  days = counted(flock, today)
  var found = List<SetAside>()
  for date, loads in flock.bookings {
    age = flock.setup.age_on(date)
    if find_obstacle(flock, age, loads, today) is some(why) {
      if why is not :filled { found.push(SetAside { date, loads, why }) }
    } else if days[..age].find_where(earlier => not are_in_order(earlier, loads)) is some(other) {
      found.push(SetAside { date, loads, why: :out_of_order_with(flock.setup.date_at(other)) })
    }
  }

  found.sorted_by(it => it.date)
}

// Finds a booking that counts and would be out of order with this one, other than the one on
// `except`.
pub fn find_clash(flock: Flock, age: Int, loads: [Load], today: Date, except: Date?) -> Date? {
  spec days = counted(flock, today)
  claim (result is none) == every other, booked in days {
    except == flock.setup.date_at(other)
      or if other < age { are_in_order(booked, loads) } else { are_in_order(loads, booked) }
  }

  for other, booked in counted(flock, today) {
    date = flock.setup.date_at(other)
    fits = if other < age { are_in_order(booked, loads) } else { are_in_order(loads, booked) }
    if not fits and except != date { return date }
  }

  none
}

// What's booked for a day and hasn't been logged, whether or not it counts.
pub fn unfilled_on(flock: Flock, date: Date) -> List<Load> {
  if is_filled(flock, flock.setup.age_on(date)) { [] } else { flock.bookings.get(date) else [] }
}
