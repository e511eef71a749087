// A flock and its daily log. The two rules about what may be logged are claims on the type, so no
// code can make a Flock that breaks them.
import json { Json }
import time { Date }
import ./bookings { BookedLoads, Obstacle }
import ./day { Day, Loads }
import ./feed { Feed, Pounds }
import ./setup { Conflict, PickupAge, Setup }
import ./target { Age, Weight, max_age }
import ./water

// How a flock turned out, from the plant's ticket and a last look in the bins.
pub data Pickup { weight: Weight, leftover: Pounds }

// `days` has a place for each age, which is none until that day is logged.
pub type Flock {
  pub readonly setup: Setup,
  pub readonly days: List<Day?>,
  pub readonly pickup: Pickup? = none,

  // The days whose drop in drinking she has seen and put away.
  pub readonly dismissed: List<Age> = [],

  // These go by date and not by age, since the mill's truck doesn't move when the setup does.
  pub readonly bookings: Map<Date, BookedLoads> = Map(),
} where days.size == max_age + 1
  // No more birds have left the house than were placed in it.
  claim @days.sum(birds_gone) <= @setup.placed

  // No feed is delivered on a later day than a feed that should follow it.
  claim every later in 0..=max_age {
    every earlier in 0..later { are_in_order(@days[earlier], @days[later]) }
  }

  // Nothing is logged after pickup.
  claim every age in 0..=max_age { age <= @setup.pickup_age or @days[age] is none }

  claim every method { dismisses_no_new_reading(old self, self) }

// A dismissal is of the reading that she saw, so it never outlasts a change to that day's water.
spec fn dismisses_no_new_reading(before: Flock, after: Flock) -> Bool {
  every age in after.dismissed { after.days[age]?.water == before.days[age]?.water }
}

pub Flock is Json

pub type Refusal =
  | too_many_birds(most: Int)
  | feed_out_of_order(other_age: Age)
  | after_pickup
  | too_few_placed(gone: Int)
  | pickup_too_early(last_age: Age)
  | no_feed
  | day_is_booked
  | would_not_count(Obstacle)
  | no_such_booking

pub fn birds_gone(day: Day?) -> Int { day?.gone() else 0 }

fn are_in_order(earlier: read Day?, later: read Day?) -> Bool {
  claim if earlier is some(before) and later is some(after) {
    result == every a in before.loads {
      every b in after.loads { Int(a.feed) <= Int(b.feed) }
    }
  }

  first = earlier else return true
  second = later else return true
  first.loads.all(a => second.loads.all(b => not b.feed.is_before(a.feed)))
}

pub fn Flock.new(take setup: Setup) -> Flock {
  claim result.setup == setup and result.pickup is none and result.dismissed.is_empty()
  claim result.bookings.is_empty() and every day in result.days { day is none }

  Flock { setup, days: List<Day?>.filled(max_age + 1, none) }
}

// The birds in the house at the end of a day. No count is stored, so it can't drift from the log.
pub fn Flock.live_at(self, age: Age) -> Int {
  claim result
    == @setup.placed - @days[..age + 1].sum(day => {
      if day is some(page) { page.dead + page.culled + page.removed } else { 0 }
    })

  claim 0 <= result <= @setup.placed

  @setup.placed - @days[..age + 1].sum(birds_gone)
}

pub fn Flock.live(self) -> Int { @live_at(max_age) }

// The birds that have died or been culled by the end of a day.
pub fn Flock.lost_by(self, age: Age) -> Int { @days[..age + 1].sum(day => day?.lost() else 0) }

pub fn Flock.delivered_on(self, age: Age) -> Int { @days[age]?.delivered() else 0 }

// Two flocks that differ only in their pages after an age, and in how they turned out.
pub spec fn agree_through(a: Flock, b: Flock, age: Age) -> Bool {
  a.setup == b.setup and a.days[..age + 1] == b.days[..age + 1]
}

pub fn Flock.last_logged(self) -> Age? {
  claim if result is some(last) { @days[last] is not none }
  claim every age in 0..=max_age { @days[age] is none or (result is some(last) and age <= last) }

  try @days.find_last_where(day => day is not none)
}

// The flock's age today, or its last page's, since the log can be ahead of a clock that has been
// set back. It's 0 until the chicks come.
pub fn Flock.day_reached(self, today: Date) -> Int {
  max(@setup.age_on(today), @last_logged() else 0)
}

// Writes a day's page, in place of any that it had.
pub fn Flock.record(edit self, age: Age, day: Day) {
  spec has_birds = day.gone() <= old @live() + birds_gone(old @days[age])
  claim succeeds == (has_birds and old @clash(age, day) is none and age <= old @setup.pickup_age)
  claim if fails { identical(self, old self) } else { @days[age] == day }
  claim if succeeds {
    @live() == old @live() + birds_gone(old @days[age]) - day.gone()
  }

  claim every other in 0..=max_age { other == age or @days[other] == old @days[other] }
  claim keeps_other_dismissals(old self, self)
  claim identical(self, Flock { ..old self, days: @days, dismissed: @dismissed })

  if age > @setup.pickup_age { fail Refusal.after_pickup }

  // Later days count too, since a correction to this one mustn't take birds that they've used.
  most = @live() + birds_gone(@days[age])
  if day.gone() > most { fail Refusal.too_many_birds(most) }
  if @clash(age, day) is some(other_age) { fail Refusal.feed_out_of_order(other_age) }
  if day.water != @days[age]?.water { @dismissed.retain(other => other != age) }
  @days[age] = day
}

// A day whose water is as it was stays dismissed, and no other day becomes so.
spec fn keeps_other_dismissals(before: Flock, after: Flock) -> Bool {
  every age in 0..=max_age {
    after.dismissed.has(age)
      == (before.dismissed.has(age) and after.days[age]?.water == before.days[age]?.water)
  }
}

// Finds another day whose deliveries would be out of order with this one's.
fn Flock.clash(self, age: Age, day: Day) -> Age? {
  spec fits_earlier = every other in 0..age { are_in_order(@days[other], day) }
  spec fits_later = every other in age + 1..=max_age { are_in_order(day, @days[other]) }
  claim (result is none) == (fits_earlier and fits_later)

  if @days[..age].find_last_where(other => not are_in_order(other, day)) is some(earlier) {
    return earlier
  }

  age + 1 + try @days[age + 1..].find_where(other => not are_in_order(day, other))
}

pub fn Flock.erase(edit self, age: Age) {
  claim @days[age] is none and @live() == old @live() + birds_gone(old @days[age])
  claim every other in 0..=max_age { other == age or @days[other] == old @days[other] }
  claim keeps_other_dismissals(old self, self)
  claim identical(self, Flock { ..old self, days: @days, dismissed: @dismissed })

  if @days[age]?.water is not none { @dismissed.retain(other => other != age) }
  @days[age] = none
}

// Dismisses the days that are flagged now.
pub fn Flock.dismiss_drops(edit self) {
  claim every age in 0..=max_age {
    @dismissed.has(age) == (old @dismissed.has(age) or water.drop_at(old self, age) is not none)
  }

  claim identical(self, Flock { ..old self, dismissed: @dismissed })

  @dismissed += water.undismissed_days(self)
}

// A new setup has to be right in itself, and to leave in the past all that has happened.
pub fn Flock.find_conflict(self, setup: Setup, today: Date) -> Conflict? {
  if setup.find_conflict() is some(conflict) { return conflict }
  age_today = setup.age_on(today)
  if @last_logged() is some(last) and last > age_today { return :log_in_the_future(last) }
  if @pickup is not none and setup.pickup_age > age_today { :pickup_in_the_future } else { none }
}

pub fn Flock.change_setup(edit self, setup: Setup) {
  claim succeeds
    == (old @days.sum(birds_gone) <= setup.placed and ends_by(old @days, setup.pickup_age))

  claim if fails { identical(self, old self) } else { @setup == setup }
  claim @days == old @days and @pickup == old @pickup and @dismissed == old @dismissed
  claim @bookings == old @bookings

  gone = @days.sum(birds_gone)
  if setup.placed < gone { fail Refusal.too_few_placed(gone) }
  if @last_logged() is some(last) and last > setup.pickup_age {
    fail Refusal.pickup_too_early(last)
  }

  @setup = setup
}

spec fn ends_by(days: [Day?], age: Age) -> Bool {
  every later in age + 1..days.size { days[later] is none }
}

pub fn Flock.is_due_for_pickup(self, age_today: Int) -> Bool {
  @pickup is none and age_today >= @setup.pickup_age
}

// Closes the flock, which went to the plant at `age`.
pub fn Flock.close(edit self, age: PickupAge, pickup: Pickup) {
  claim succeeds == ends_by(old @days, age)
  claim if fails { identical(self, old self) } else { @pickup == pickup }
  claim if succeeds { @setup == Setup { ..old @setup, pickup_age: age } }
  claim @days == old @days and @live() == old @live() and @dismissed == old @dismissed
  claim @bookings == old @bookings

  @change_setup(Setup { ..@setup, pickup_age: age })
  @pickup = pickup
}

pub fn Flock.reopen(edit self) {
  claim @pickup is none and @days == old @days and @setup == old @setup
  claim @dismissed == old @dismissed and @bookings == old @bookings

  @pickup = none
}

// Books a load. To change or move a booking, give its date as `replacing`.
pub fn Flock.book(edit self, date: Date, loads: Loads, today: Date, replacing: Date? = none) {
  spec age = (old @setup).age_on(date)
  claim succeeds
    == (not loads.is_empty()
      and (replacing == date or not (old @bookings).has(date))
      and (replacing is not some(was) or not bookings.unfilled_on(old self, was).is_empty())
      and bookings.can_count(old self, age, loads, today)
      and bookings.find_clash(old self, age, loads, today, replacing) is none)

  claim if fails { identical(self, old self) } else { @bookings.get(date) == loads }
  claim every other: Date {
    if succeeds and other != date {
      @bookings.get(other) == if replacing == other { none } else { (old @bookings).get(other) }
    }
  }

  claim identical(self, Flock { ..old self, bookings: @bookings })

  // Another tab may have logged it meanwhile, and then moving it would count the load twice.
  if replacing is some(was) and bookings.unfilled_on(self, was).is_empty() {
    fail Refusal.no_such_booking
  }

  if loads.is_empty() { fail Refusal.no_feed }
  if bookings.find_obstacle(self, @setup.age_on(date), loads, today) is some(obstacle) {
    fail Refusal.would_not_count(obstacle)
  }

  if @bookings.has(date) and replacing != date { fail Refusal.day_is_booked }
  if bookings.find_clash(self, @setup.age_on(date), loads, today, replacing) is some(other) {
    fail Refusal.would_not_count(:out_of_order_with(other))
  }

  if replacing is some(was) { @cancel_booking(was) }
  @bookings[date] = loads
}

pub fn Flock.cancel_booking(edit self, date: Date) {
  claim not @bookings.has(date)
  claim every other: Date {
    other == date or @bookings.get(other) == (old @bookings).get(other)
  }

  claim identical(self, Flock { ..old self, bookings: @bookings })

  _ = @bookings.swap_remove(date)
}

// The furthest feed in the program that has been delivered.
pub fn Flock.latest_feed(self) -> Feed {
  claim every day in @days {
    if day is some(page) {
      every load in page.loads { not result.is_before(load.feed) }
    }
  }

  claim result is :starter or any day in @days {
    day is some(page) and any load in page.loads { load.feed == result }
  }

  Feed.all.last_where(feed => @days.any(day => has_feed(day, feed))) else :starter
}

pub fn Flock.first_delivery_of(self, feed: Feed) -> Age? {
  claim if result is some(first) { has_feed(@days[first], feed) }
  claim every age in 0..=max_age {
    if has_feed(@days[age], feed) { result is some(first) and first <= age }
  }

  try @days.find_where(day => has_feed(day, feed))
}

fn has_feed(day: Day?, feed: Feed) -> Bool {
  day is some(page) and page.loads.any(load => load.feed == feed)
}
