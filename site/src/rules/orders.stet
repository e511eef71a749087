// Sizes the deliveries that are still to come. It's told what the birds will eat each day and
// what's booked, and knows nothing else about them.
import ./day { Loads }
import ./feed { Feed, Load, total_pounds }
import ./target { Age }

// The mill fills orders in steps of a quarter ton.
pub const order_step = 500

// The claims have their own figure, so that a larger step can't loosen them unnoticed.
const promised_margin = 500

// One day that's still to be fed. `feed` is the one that the program calls for.
pub data Need {
  age: Age,
  eats: Size,
  feed: Feed,
  is_mill_day: Bool,
  is_inside_notice: Bool = false,
  booked: Loads = [],
}

// A delivery can be suggested for this day.
pub fn Need.is_open(self) -> Bool {
  @is_mill_day and not @is_inside_notice and @booked.is_empty()
}

pub fn Need.has_booked(self, feed: Feed) -> Bool { @booked.any(load => load.feed == feed) }

pub fn Need.has_earlier_feed_booked(self) -> Bool {
  @booked.any(load => load.feed is not :withdrawal)
}

// `stock` is what's in the bins on the first morning, and `latest_feed` is the last one delivered.
pub data Supply { bin_space: Size, truck: Size, stock: Size, latest_feed: Feed }

// A delivery is taken to come in the morning, before the birds have made any room for it. `loads`
// has only what's suggested.
pub data PlannedDay { need: Need, opening: Size, loads: List<Load> }

pub fn PlannedDay.is_booked(self) -> Bool { not @need.booked.is_empty() }

pub fn PlannedDay.arriving(self) -> List<Load> { @need.booked + @loads }

pub fn PlannedDay.delivered(self) -> Int { total_pounds(@need.booked) + total_pounds(@loads) }

pub fn PlannedDay.closing(self) -> Int {
  claim result == max(0, @opening + pounds_in(@need.booked) + pounds_in(@loads) - @need.eats)

  max(0, @opening + @delivered() - @need.eats)
}

pub fn PlannedDay.runs_dry(self) -> Bool {
  // The birds got less than they needed.
  claim result == (@opening + pounds_in(@need.booked) + pounds_in(@loads) - @closing() < @need.eats)

  @opening + @delivered() < @need.eats
}

spec fn pounds_in(loads: [Load]) -> Int { loads.sum(load => load.pounds) }

// Each morning's level follows from the day before.
pub spec fn levels_follow(days: [PlannedDay], stock: Int) -> Bool {
  every i, day in days {
    day.opening == if i == 0 { stock } else { days[i - 1].closing() }
  }
}

pub spec fn fits_the_bins(days: [PlannedDay], bin_space: Int) -> Bool {
  every day in days {
    day.loads.is_empty() or day.opening + total_pounds(day.loads) <= bin_space
  }
}

pub spec fn keeps_feed_order(days: [PlannedDay], latest_feed: Feed) -> Bool {
  is_in_order(days.flat_map(day => day.loads), latest_feed)
}

spec fn is_in_order(loads: [Load], latest_feed: Feed) -> Bool {
  every later in 0..loads.size {
    Int(latest_feed) <= Int(loads[later].feed)
      and every earlier in 0..later { Int(loads[earlier].feed) <= Int(loads[later].feed) }
  }
}

// No feed is ordered for the days after its own. With what's in the bins, it comes to no more than
// the birds will eat by its last day, rounded up to the mill's step.
pub spec fn has_no_feed_late(loads: [Load], level: Int, ahead: [Need]) -> Bool {
  every load in loads {
    level + pounds_through(loads, load.feed) < due_through(ahead, load.feed) + promised_margin
  }
}

// The other feeds may be medicated, so not a pound of them is ordered for a withdrawal day, or for
// the day before one. With what's in the bins, they've all been eaten by then.
pub spec fn keeps_withdrawal_clear(loads: [Load], level: Int, ahead: [Need]) -> Bool {
  every i, need in ahead {
    if need.feed is :withdrawal and loads.any(load => load.feed is not :withdrawal) {
      level + pounds_through(loads, :finisher) <= ahead[..max(0, i - 1)].sum(it => it.eats)
    }
  }
}

// No feed is ordered until there's enough for all the days before its own. That leaves out the days
// of a feed that the log has already gone past.
pub spec fn has_no_feed_early(loads: [Load], level: Int, ahead: [Need], latest_feed: Feed) -> Bool {
  every feed: Feed {
    every load in loads {
      if not feed.is_before(latest_feed) and feed.is_before(load.feed) {
        level + pounds_through(loads, feed) + head_start(load.feed, ahead)
          >= due_through(ahead, feed)
      }
    }
  }
}

// Withdrawal alone may start early. That's by a day, and by less than a step more, since the feed
// before it is rounded down.
spec fn head_start(feed: Feed, ahead: [Need]) -> Int {
  if feed is not :withdrawal { return 0 }
  first = ahead.find_where(need => need.feed is :withdrawal) else return 0
  promised_margin - 1 + if first > 0 { ahead[first - 1].eats } else { 0 }
}

// These two count a feed together with those before it.
spec fn pounds_through(loads: [Load], feed: Feed) -> Int {
  loads.sum(load => if feed.is_before(load.feed) { 0 } else { load.pounds })
}

spec fn due_through(needs: [Need], feed: Feed) -> Int {
  needs.sum(need => if feed.is_before(need.feed) { 0 } else { need.eats })
}

pub spec fn are_due_in_order(needs: [Need]) -> Bool {
  every later in 0..needs.size {
    every earlier in 0..later { not needs[later].feed.is_before(needs[earlier].feed) }
  }
}

// There's enough to last until the first open day, and the bins can hold enough to last from each
// open day to the next.
pub spec fn can_be_fed(needs: [Need], stock: Int, bin_space: Int) -> Bool {
  stock >= eaten_while_closed(needs) and every i in 0..needs.size {
    needs[i].eats + eaten_while_closed(needs[i + 1..]) <= bin_space - promised_margin
  }
}

// What's eaten from the first of these days until one that's open.
spec fn eaten_while_closed(needs: [Need]) -> Int {
  claim 0 <= result <= needs.sum(need => need.eats)

  if needs.is_empty() or needs[0].is_open() { return 0 }
  needs[0].eats + eaten_while_closed(needs[1..])
}

pub fn plan(needs: [Need], supply: Supply) -> List<PlannedDay> {
  claim result.map(day => day.need) == needs
  claim levels_follow(result, supply.stock)
  claim fits_the_bins(result, supply.bin_space)
  claim keeps_feed_order(result, supply.latest_feed)
  claim every day in result { day.need.is_open() or day.loads.is_empty() }

  claim every i, day in result { has_no_feed_late(day.loads, day.opening, needs[i..]) }
  claim every i, day in result { keeps_withdrawal_clear(day.loads, day.opening, needs[i..]) }
  claim if are_due_in_order(needs) {
    every i, day in result {
      has_no_feed_early(day.loads, day.opening, needs[i..], supply.latest_feed)
    }
  }

  // These are the two harms: birds that go hungry, and feed that's paid for and never eaten.
  claim if can_be_fed(needs, supply.stock, supply.bin_space) {
    every day in result { not day.runs_dry() }
  }

  claim if result.any(day => not day.loads.is_empty()) {
    result[result.size - 1].closing() < promised_margin
  }

  var days = List<PlannedDay>(), level = supply.stock, latest_feed = supply.latest_feed
  for i, need in needs {
    invariant keeps_feed_order(days, supply.latest_feed)
    invariant Int(supply.latest_feed) <= Int(latest_feed)
    invariant every load in days.flat_map(day => day.loads) { Int(load.feed) <= Int(latest_feed) }
    invariant if can_be_fed(needs, supply.stock, supply.bin_space) {
      level >= eaten_while_closed(needs[i..]) and every day in days { not day.runs_dry() }
    }

    invariant if days.any(day => not day.loads.is_empty()) {
      level < needs[i..].sum(it => it.eats) + order_step
    }

    invariant every j, day in days { has_no_feed_late(day.loads, day.opening, needs[j..]) }
    invariant every j, day in days { keeps_withdrawal_clear(day.loads, day.opening, needs[j..]) }
    invariant if are_due_in_order(needs) {
      every j, day in days {
        has_no_feed_early(day.loads, day.opening, needs[j..], supply.latest_feed)
      }
    }

    // The plan goes past a feed only once the bins have enough for its days.
    invariant every feed: Feed {
      if are_due_in_order(needs) and Int(supply.latest_feed) <= Int(feed) < Int(latest_feed) {
        level + head_start(latest_feed, needs[i..]) >= due_through(needs[i..], feed)
      }
    }

    pounds = if need.is_open() { order_size(needs[i..], level, supply, latest_feed) } else { 0 }
    loads = split_by_feed(pounds, needs[i..], level, latest_feed)
    if loads.last() is some(last) { latest_feed = last.feed }
    if need.booked.last() is some(last) { latest_feed = last.feed }
    day = PlannedDay { need, opening: level, loads }
    level = day.closing()
    days.push(day)
  }

  days
}

// How much to order on an open day, which is the first of `ahead`.
fn order_size(ahead: [Need], level: Size, supply: Supply, latest_feed: Feed) -> Size {
  require not ahead.is_empty()

  remaining = level_to_last(ahead)
  until_next_chance = ahead[0].eats + level_to_open_day(ahead[1..])

  // Waiting leaves room for a fuller truck, but a day's feed is kept spare in case one is late.
  is_low = level < min(until_next_chance + ahead[0].eats, remaining)
  shut_out = shut_out_by_booking(ahead, level, latest_feed)
  if not is_low and shut_out == 0 { return 0 }

  room = rounded_down(highest_level(ahead, supply.bin_space) - level)
  to_finish = rounded_up(remaining - level)
  most = min(min(room, to_finish), limit_of_earlier_feed(ahead, level) else room)

  // The top twentieth of the bins is left free, in case the birds eat less than was forecast.
  headroom = rounded_down(supply.bin_space / 20)
  full_load = rounded_down(min(rounded_down(supply.bin_space - level) - headroom, supply.truck))
  usual = min(
    usual_order(full_load, to_finish),
    usual_before_booking(ahead, level, room - headroom) else most,
  )

  // An order takes that room, or a second truck, only if the birds would otherwise go hungry.
  pounds = min(most, max(usual, rounded_up(until_next_chance - level)))

  // Less than a day of an earlier feed isn't worth a truck of its own.
  if is_low or min(pounds, shut_out) > ahead[0].eats { pounds } else { 0 }
}

// Fills the truck, unless that would leave only a dribble for the last one to bring.
fn usual_order(full_load: Size, to_finish: Size) -> Size {
  smallest_load = rounded_down(full_load / 4)
  if full_load < to_finish < full_load + smallest_load {
    to_finish - smallest_load
  } else {
    full_load
  }
}

// Ahead of a booking, an order leaves `room` for it and counts it toward its feed's days. But it
// may always be enough to last past that booking, or a dribble would have to follow.
fn usual_before_booking(ahead: [Need], level: Size, room: Int) -> Size? {
  if ahead.all(need => need.booked.is_empty()) { return none }
  feed = earliest_booked(ahead)
  lacking = rounded_up(eaten_through(ahead, feed) - booked_through(ahead, feed) - level)
  max(min(room, lacking), rounded_up(level_past_booking(ahead) - level))
}

// While earlier feed is booked, only earlier feed can come before it. The two together have to be
// eaten before the margin, but feed that just lasts until the booking doesn't hold that back.
fn limit_of_earlier_feed(ahead: [Need], level: Size) -> Size? {
  last = try ahead.find_last_where(need => need.has_earlier_feed_booked())
  margin = max(0, (try ahead.find_where(need => need.feed is :withdrawal)) - 1)
  space = (try eaten_before_margin(ahead)) - level
  beside_bookings = rounded_down(space - booked_through(ahead, :finisher))
  until_booking = rounded_up(level_to_last(ahead[..min(last, margin)]) - level)
  min(rounded_down(space), max(beside_bookings, until_booking))
}

// What the earlier feeds lack, if a later one is booked to come before the next open day.
fn shut_out_by_booking(ahead: [Need], level: Size, latest_feed: Feed) -> Int {
  require not ahead.is_empty()

  next = ahead[1..].find_where(need => need.is_open() or not need.booked.is_empty()) else return 0
  feed = ahead[1 + next].booked.first()?.feed else return 0
  if not latest_feed.is_before(feed) { return 0 }
  due = ahead.sum(need => if need.feed.is_before(feed) { need.eats } else { 0 })
  max(0, min(due, eaten_before_margin(ahead) else due) - level)
}

// The least that the bins can open with, if they and the bookings are to feed all these days.
fn level_to_last(needs: [Need]) -> Size {
  first = needs.first() else return 0
  max(0, first.eats - total_pounds(first.booked) + level_to_last(needs[1..]))
}

// The same, but only until the first open day.
fn level_to_open_day(needs: [Need]) -> Size {
  first = needs.first() else return 0
  if first.is_open() { return 0 }
  max(0, first.eats - total_pounds(first.booked) + level_to_open_day(needs[1..]))
}

// The same, but until the first open day that follows a booking.
fn level_past_booking(needs: [Need]) -> Size {
  first = needs.first() else return 0
  if first.booked.is_empty() {
    first.eats + level_past_booking(needs[1..])
  } else {
    level_to_open_day(needs)
  }
}

// The most that the bins can open with, and take no space that a booking needs.
fn highest_level(needs: [Need], bin_space: Size) -> Size {
  first = needs.first() else return bin_space
  filled = min(bin_space, first.eats + highest_level(needs[1..], bin_space))
  max(0, filled - total_pounds(first.booked))
}

// No suggestion may go past this feed.
fn earliest_booked(needs: [Need]) -> Feed {
  Feed.all.first_where(feed => needs.any(need => need.has_booked(feed))) else :withdrawal
}

// What's in the bins is eaten first. So each feed gets what's still lacking up to its last day, and
// a feed that has been passed gets nothing. The last that's in order with the bookings gets the
// rest.
fn split_by_feed(pounds: Size, ahead: [Need], level: Size, latest_feed: Feed) -> List<Load> {
  claim total_pounds(result) == pounds and result.is_empty() == (pounds == 0)
  claim is_in_order(result, latest_feed)
  claim if are_due_in_order(ahead) { has_no_feed_early(result, level, ahead, latest_feed) }
  claim keeps_withdrawal_clear(result, level, ahead)
  claim if level + pounds < ahead.sum(need => need.eats) + order_step {
    has_no_feed_late(result, level, ahead)
  }

  if pounds == 0 { return [] }
  last_feed = earliest_booked(ahead)

  // The other feeds are rounded up, but never into the day before the withdrawal days.
  most = if eaten_before_margin(ahead) is some(eaten) {
    min(pounds, rounded_down(eaten - level))
  } else {
    pounds
  }

  var loads = List<Load>(), given: Size = 0
  for feed in [Feed.starter, :grower, :finisher] {
    if feed.is_before(latest_feed) or not feed.is_before(last_feed) { continue }
    share = min(most - given, rounded_up(eaten_through(ahead, feed) - level - given))
    if share > 0 { loads.push(Load { feed, pounds: share }) }
    given += share
  }

  if given < pounds { loads.push(Load { feed: last_feed, pounds: pounds - given }) }

  loads
}

// What's eaten until a day before the withdrawal days, if there are any. That day is a margin for
// birds that eat less than was forecast.
fn eaten_before_margin(ahead: [Need]) -> Int? {
  claim (result is none) == every need in ahead { need.feed is not :withdrawal }
  claim every i, need in ahead {
    if need.feed is :withdrawal and result is some(eaten) {
      eaten <= ahead[..max(0, i - 1)].sum(it => it.eats)
    }
  }

  claim if result is some(eaten) and are_due_in_order(ahead) {
    eaten + head_start(:withdrawal, ahead) == due_through(ahead, :finisher) + promised_margin - 1
  }

  first = try ahead.find_where(need => need.feed is :withdrawal)
  ahead[..max(0, first - 1)].sum(need => need.eats)
}

fn eaten_through(needs: [Need], feed: Feed) -> Int {
  needs.sum(need => if feed.is_before(need.feed) { 0 } else { need.eats })
}

fn booked_through(needs: [Need], feed: Feed) -> Int {
  needs.sum(need => need.booked.sum(load => if feed.is_before(load.feed) {
    0
  } else {
    load.pounds
  }))
}

fn rounded_down(pounds: Int) -> Size { max(0, pounds) / order_step * order_step }

fn rounded_up(pounds: Int) -> Size { max(0, pounds).ceil_div(order_step) * order_step }
