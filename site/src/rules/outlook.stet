// Looks ahead from a flock's log to its pickup.
import time { Date }
import ./appetite { appetite_by, eaten_on }
import ./bins
import ./bookings
import ./feed { Feed, Load, earlier_feed_in, total_of, total_pounds }
import ./flock { Flock }
import ./growth
import ./orders { Need, PlannedDay, Supply }
import ./target { Age, max_age }

pub data Outlook {
  // The level at the end of each day that's past. The plan takes over on the next.
  levels: List<Size>,
  stock: Size,
  plan: List<PlannedDay>,

  // Today, until the birds have had their last feed. Its own page may take it out of the plan, but
  // they go on eating, so the warnings still count it.
  feeding_day: Age?,

  // One bird's, in hundredths of a pound.
  pickup_weight: Int,
  pickup_birds: Int,
}

pub fn Outlook.of(flock: Flock, today: Date) -> Outlook {
  spec needs = result.plan.map(day => day.need)
  spec smallest = flock.setup.smallest_load
  spec truck = flock.setup.truck

  // Each day that's past has a level, and the plan has every other day before pickup, in turn.
  claim every age in 0..=max_age { (age < result.levels.size) == is_past(flock, today, age) }
  claim result.plan.size == max(0, flock.setup.pickup_age - result.levels.size)
  claim every i, need in needs {
    need.age == result.levels.size + i and is_need_of(flock, today, need)
  }

  claim every age in 0..flock.setup.pickup_age {
    if is_today(flock, today, age) { result.feeding_day == age }
  }

  // The levels run unbroken from placement, through the log, and on through the plan.
  claim bins.follows_the_log(result.levels, flock)
  claim result.stock
    == (flock.pickup?.leftover else result.levels.last() else flock.setup.opening_feed)

  claim orders.levels_follow(result.plan, result.stock)

  claim orders.fits_the_bins(result.plan, flock.setup.bin_space)
  claim orders.can_all_be_sent(result.plan, truck, smallest)
  claim every day in result.plan {
    day.loads.is_empty() or flock.setup.is_mill_day(day.need.age)
  }

  claim every day in result.plan {
    day.loads.is_empty() or day.need.age - flock.setup.age_on(today) >= flock.setup.notice
  }

  claim every day in result.plan { day.loads.is_empty() or day.need.booked.is_empty() }
  claim orders.crowds_no_booking(result.plan, needs, result.stock, flock.setup.bin_space)

  // A booking that counts is always in the plan, and never on a day whose feed is in the log.
  claim every age, loads in bookings.counted(flock, today) {
    loads.is_empty() or age >= result.levels.size
  }

  claim orders.are_booked_in_order(needs, flock.latest_feed())
  claim orders.keeps_feed_order(result.plan, flock.latest_feed())
  claim every i, day in result.plan {
    orders.has_no_feed_late(day.loads, day.opening, needs[i..], smallest)
      and orders.is_needed(day.loads, day.opening, needs[i..], truck, smallest)
      and orders.has_no_feed_early(
        day.loads,
        day.opening,
        needs[i..],
        orders.feed_reached(needs[..i], flock.latest_feed()),
      )
      and orders.fits_between_bookings(day.loads, needs[..i], needs[i..])
      and orders.counts_bookings_in_margin(day.loads, day.opening, needs[i..])
      and orders.keeps_withdrawal_clear(day.loads, day.opening, needs[i..])
  }

  // These are the two harms, as the screens ask about them.
  claim if orders.can_be_fed(needs, result.stock, flock.setup.bin_space, truck, smallest) {
    result.first_dry_day() is none
  }

  claim if result.plan.any(day => not day.loads.is_empty()) {
    result.leftover() < orders.level_unaided(needs, 0) + max(500, smallest)
  }

  claim if smallest == 0 { orders.made_up_load(result.plan) is none }

  // The plan never goes back before today, or on past pickup.
  claim every day in result.plan {
    flock.setup.age_on(today) <= day.need.age < flock.setup.pickup_age
  }

  setup = flock.setup
  start = first_day_to_plan(flock, today)
  levels: List<Size> = if start > 0 { bins.levels_through(flock, start - 1) } else { [] }
  estimate = levels.last() else setup.opening_feed
  stock: Size = flock.pickup?.leftover else estimate

  Outlook {
    levels,
    stock,
    plan: orders.plan(needs_from(flock, today, start), supply_of(flock, stock)),
    feeding_day: feeding_day_of(flock, today),
    pickup_weight: growth.weight_at(flock, setup.pickup_age),
    pickup_birds: birds_expected(flock, setup.pickup_age),
  }
}

// One of the flock's days is past once the flock is closed, the date has gone by, a later day is
// logged, or its own page has a delivery or a bin reading.
spec fn is_past(flock: Flock, today: Date, age: Age) -> Bool {
  if age > flock.setup.pickup_age { return false }
  flock.pickup is not none
    or age < flock.setup.age_on(today)
    or (any later in age + 1..=max_age { flock.days[later] is not none })
    or (flock.days[age] is some(page) and (page.loads.size > 0 or page.bin_reading is not none))
}

spec fn is_today(flock: Flock, today: Date, age: Age) -> Bool {
  flock.pickup is none
    and age == flock.setup.age_on(today)
    and every later in age + 1..=max_age { flock.days[later] is none }
}

spec fn is_need_of(flock: Flock, today: Date, need: Need) -> Bool {
  appetite = appetite_by(flock, flock.setup.pickup_age)
  need.feed == flock.setup.feed_at(need.age)
    and need.is_mill_day == flock.setup.is_mill_day(need.age)
    and need.is_inside_notice == (need.age < flock.setup.age_on(today) + flock.setup.notice)
    and need.booked == bookings.counted(flock, today).get(need.age)
    and need.eats == eaten_on(flock, need.age, birds_expected(flock, need.age), appetite)
}

// Today stays in the plan until its page has a delivery or a bin reading, so that logging the
// morning's losses doesn't cancel the afternoon's truck.
fn first_day_to_plan(flock: Flock, today: Date) -> Int {
  past_pickup = flock.setup.pickup_age + 1
  age = flock.day_reached(today)
  if flock.pickup is not none or age >= past_pickup { return past_pickup }
  is_settled =
    flock.days[age] is some(day) and (day.bin_reading is not none or not day.loads.is_empty())
  if is_settled { age + 1 } else { age }
}

fn feeding_day_of(flock: Flock, today: Date) -> Age? {
  age = flock.day_reached(today)
  if flock.pickup is none and age < flock.setup.pickup_age { age } else { none }
}

fn supply_of(flock: Flock, stock: Size) -> Supply {
  Supply {
    bin_space: flock.setup.bin_space,
    truck: flock.setup.truck,
    smallest_load: flock.setup.smallest_load,
    stock,
    latest_feed: flock.latest_feed(),
  }
}

fn needs_from(flock: Flock, today: Date, start: Int) -> List<Need> {
  claim result.size == max(0, flock.setup.pickup_age - start)
  claim every i, need in result { need.age == start + i and is_need_of(flock, today, need) }
  claim orders.are_due_in_order(result)
  claim orders.are_booked_in_order(result, flock.latest_feed())

  setup = flock.setup
  appetite = appetite_by(flock, setup.pickup_age)
  booked = bookings.counted(flock, today)
  var needs = List<Need>()
  for age in start..setup.pickup_age {
    needs.push(Need {
      age,
      eats: eaten_on(flock, age, birds_expected(flock, age), appetite),
      feed: setup.feed_at(age),
      is_mill_day: setup.is_mill_day(age),
      is_inside_notice: age - setup.age_on(today) < setup.notice,
      booked: booked[age],
    })
  }

  needs
}

fn birds_expected(flock: Flock, age: Age) -> Int {
  // Feed is never ordered for birds that have gone, nor cut by more than 2 birds in 1,000 a day.
  claim max(0, flock.live() - flock.live() / 500 * age) <= result <= flock.live()

  days_ahead = max(0, age - (flock.last_logged() else 0))
  max(0, flock.live() - usual_daily_loss(flock) * days_ahead)
}

// The middle one of the last seven pages' losses. It's held to 2 birds in 1,000, since a disaster
// that was carried forward would leave the survivors with no feed on order.
fn usual_daily_loss(flock: Flock) -> Int {
  losses = flock.days.filter_map(day => day?.lost())
  recent = losses[max(0, losses.size - 7)..].sorted()
  min(recent.get(recent.size / 2) else 0, flock.live() / 500)
}

// These are both booked and suggested.
pub fn Outlook.deliveries(self) -> List<PlannedDay> {
  claim result == @plan.filter(day => day.loads.size > 0 or day.need.booked.size > 0)

  @plan.filter(day => not day.loads.is_empty() or day.is_booked())
}

pub fn Outlook.suggestions(self) -> List<PlannedDay> {
  claim result == @plan.filter(day => day.loads.size > 0)

  @plan.filter(day => not day.loads.is_empty())
}

pub fn Outlook.still_to_order(self) -> Int { @plan.sum(day => total_pounds(day.loads)) }

pub fn Outlook.leftover(self) -> Int {
  claim result == if @plan.is_empty() { @stock } else { @plan[@plan.size - 1].closing() }

  @plan.last()?.closing() else @stock
}

// Bins that are empty before the chicks come haven't run out, nor have those that the birds just
// finish on their last day.
pub fn Outlook.has_run_out(self, flock: Flock) -> Bool {
  age = @feeding_day else return false
  if @levels.last() != 0 { return false }
  if @plan.is_empty() { bins.fell_short_on(flock, age) } else { @days_of_feed() == 0 }
}

pub fn Outlook.first_dry_day(self) -> Age? {
  claim (result is none) == every day in @plan { not day.runs_dry() }

  @plan.first_where(day => day.runs_dry())?.need.age
}

// The feed that's there now won't last until the mill next delivers.
pub fn Outlook.runs_dry_before_mill_day(self) -> Bool {
  claim result == any i, day in @plan {
    day.runs_dry() and every earlier in 0..=i { not @plan[earlier].need.is_mill_day }
  }

  closed_days = @plan.find_where(day => day.need.is_mill_day) else @plan.size
  @plan[..closed_days].any(day => day.runs_dry())
}

pub fn Outlook.runs_dry_inside_notice(self) -> Bool {
  @plan.any(day => day.runs_dry() and day.need.is_inside_notice)
}

pub fn Outlook.day_for_short_load(self, flock: Flock) -> Age? {
  orders.day_for_short_load(@plan, supply_of(flock, @stock))
}

// The first day since the last reading that ended with more in the bins than they hold. Every level
// after it is too high, so the plan orders too little.
pub fn Outlook.overfull_day(self, flock: Flock) -> Int? {
  if @feeding_day is none { return none }
  since = flock.days.find_last_where(day => day?.bin_reading is not none) else 0
  since + try @levels[since..].find_where(level => level > flock.setup.bin_space)
}

// The pounds of other feeds that are there on a withdrawal day that isn't over, or come on one.
pub fn Outlook.late_for_withdrawal(self, flock: Flock) -> Int {
  // The harm would be medicated feed that's eaten on a withdrawal day, with nothing said.
  claim if @feeding_day is some(today)
      and 0 < flock.setup.pickup_age - today <= flock.setup.withdrawal_days {
    result >= bins.earlier_feed_on(flock, today)
  }

  age = @feeding_day else return 0
  if flock.setup.withdrawal_days == 0 { return 0 }
  var left = earlier_feed_in(bins.contents(flock, @stock))
  if flock.setup.feed_at(age) is :withdrawal {
    to_come = @plan.sum(day => earlier_feed_in(day.arriving()))
    return max(left, bins.earlier_feed_on(flock, age)) + to_come
  }

  for day in @plan {
    left += earlier_feed_in(day.arriving())
    if day.need.feed is not :withdrawal { left = max(0, left - day.need.eats) }
  }

  left
}

// The newest feed is eaten last, so these are the bookings to cut if there's too much.
pub fn Outlook.last_booking(self) -> Age? { @plan.last_where(day => day.is_booked())?.need.age }

pub fn Outlook.last_booking_of_earlier_feed(self) -> Age? {
  @plan.last_where(day => day.need.has_earlier_feed_booked())?.need.age
}

pub data Overflow { age: Age, pounds: Int }

// The bookings that won't fit the bins, and by how much.
pub fn Outlook.overflows(self, bin_space: Int) -> List<Overflow> {
  @plan
    .filter(day => day.is_booked() and day.opening + day.delivered() > bin_space)
    .map(day => Overflow { age: day.need.age, pounds: day.opening + day.delivered() - bin_space })
}

// How many whole days the feed that's there now would last, or none if it lasts until pickup.
pub fn Outlook.days_of_feed(self) -> Int? {
  var left: Int = @stock
  for days, day in @plan {
    left -= day.need.eats
    if left < 0 { return days }
  }

  none
}

// All of the birds together, in pounds.
pub fn Outlook.live_weight(self) -> Int { (@pickup_birds * @pickup_weight + 50) / 100 }

pub fn Outlook.loads_on(self, age: Int) -> List<Load> {
  @plan.first_where(day => day.need.age == age)?.loads else []
}

pub fn Outlook.to_order_of(self, feed: Feed) -> Int { @plan.sum(day => total_of(day.loads, feed)) }

pub fn Outlook.booked_of(self, feed: Feed) -> Int {
  @plan.sum(day => total_of(day.need.booked, feed))
}
