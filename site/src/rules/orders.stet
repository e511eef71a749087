// Sizes the deliveries that are still to come. It's told what the birds will eat each day and
// what's booked, and knows nothing else about them.
import ./bookings
import ./day { Loads }
import ./feed { Feed, Load, total_pounds }
import ./fewer_trucks { OpenDay, Problem }
import ./lookahead { Chance }
import ./setup { SmallestLoad, Volume }
import ./target { Age }

// The mill fills orders in steps of a quarter ton.
pub const order_step = 500

// The claims have their own figure, so that a larger step can't loosen them unnoticed.
const promised_margin = 500

// One day that's still to be fed. `feed` is the one that the program calls for.
pub data Need {
  age: Age,
  eats: Size,
  feed: Feed,
  is_mill_day: Bool,
  is_inside_notice: Bool = false,
  booked: Loads = [],
}

// A delivery can be suggested for this day.
pub fn Need.is_open(self) -> Bool {
  claim result != (not @is_mill_day or @is_inside_notice or @booked.size > 0)

  @is_mill_day and not @is_inside_notice and @booked.is_empty()
}

pub fn Need.has_booked(self, feed: Feed) -> Bool { @booked.any(load => load.feed == feed) }

pub fn Need.has_earlier_feed_booked(self) -> Bool {
  claim result == (@has_booked(:starter) or @has_booked(:grower) or @has_booked(:finisher))

  @booked.any(load => load.feed is not :withdrawal)
}

// `stock` is what's in the bins on the first morning, and `latest_feed` is the last one delivered.
pub data Supply {
  bin_space: Size,
  truck: Volume,
  smallest_load: SmallestLoad = 0,
  stock: Size,
  latest_feed: Feed,
}

fn Supply.trucks_for(self, pounds: Size) -> Size { pounds.ceil_div(@truck) }

// Each of a delivery's trucks has to carry the smallest load.
fn Supply.made_up(self, pounds: Size) -> Size {
  claim if @smallest_load <= @truck and pounds % order_step == 0 {
    splits_into_trucks(result, @truck, @smallest_load)
      and result % order_step == 0
      and pounds <= result <= pounds + max(0, @smallest_load - order_step)
  }

  // It's the least that the mill will send.
  claim every less in pounds..result { not splits_into_trucks(less, @truck, @smallest_load) }
  claim result == pounds or result == trucks_needed(pounds, @truck) * @smallest_load

  max(pounds, @trucks_for(pounds) * @smallest_load)
}

fn Supply.can_send(self, pounds: Size) -> Bool {
  claim result == splits_into_trucks(pounds, @truck, @smallest_load)

  @made_up(pounds) == pounds
}

// A delivery is taken to come in the morning, before the birds have made any room for it. `loads`
// has only what's suggested.
pub data PlannedDay { need: Need, opening: Size, loads: List<Load> }

pub fn PlannedDay.is_booked(self) -> Bool { not @need.booked.is_empty() }

pub fn PlannedDay.arriving(self) -> List<Load> { @need.booked + @loads }

pub fn PlannedDay.delivered(self) -> Int { total_pounds(@need.booked) + total_pounds(@loads) }

pub fn PlannedDay.closing(self) -> Int {
  claim result == max(0, @opening + pounds_in(@need.booked) + pounds_in(@loads) - @need.eats)

  max(0, @opening + @delivered() - @need.eats)
}

pub fn PlannedDay.runs_dry(self) -> Bool {
  // The birds got less than they needed.
  claim result == (@opening + pounds_in(@need.booked) + pounds_in(@loads) - @closing() < @need.eats)

  @opening + @delivered() < @need.eats
}

spec fn pounds_in(loads: [Load]) -> Int { loads.sum(load => load.pounds) }

// Each morning's level follows from the day before.
pub spec fn levels_follow(days: [PlannedDay], stock: Int) -> Bool {
  every i, day in days {
    day.opening == if i == 0 { stock } else { days[i - 1].closing() }
  }
}

pub spec fn fits_the_bins(days: [PlannedDay], bin_space: Int) -> Bool {
  every day in days {
    day.loads.is_empty() or day.opening + total_pounds(day.loads) <= bin_space
  }
}

pub spec fn has_no_small_load(days: [PlannedDay], smallest: Int) -> Bool {
  every day in days { day.loads.is_empty() or pounds_in(day.loads) >= smallest }
}

// Each suggestion splits into trucks that carry from the smallest load up to a full truck.
pub spec fn can_all_be_sent(days: [PlannedDay], truck: Int, smallest: Int) -> Bool {
  every day in days { splits_into_trucks(pounds_in(day.loads), truck, smallest) }
}

spec fn splits_into_trucks(pounds: Int, truck: Int, smallest: Int) -> Bool {
  trucks = trucks_needed(pounds, truck)
  trucks * smallest <= pounds <= trucks * truck
}

spec fn trucks_needed(pounds: Int, truck: Int) -> Int { (pounds + truck - 1) / truck }

// A load is suggested only if the birds lack something. It's less than a step more than they lack,
// or else it's less than the mill's smallest more, and each of its trucks has just that.
pub spec fn is_needed(loads: [Load], level: Int, ahead: [Need], truck: Int, smallest: Int) -> Bool {
  loads.is_empty()
    or (level < lacking_for(ahead)
      and is_just_enough(pounds_in(loads), lacking_for(ahead) - level, truck, smallest))
}

spec fn is_just_enough(pounds: Int, lacking: Int, truck: Int, smallest: Int) -> Bool {
  pounds < lacking + promised_margin
    or (pounds < lacking + smallest and pounds == trucks_needed(pounds, truck) * smallest)
}

// An order can't always come closer than this to what's wanted.
pub spec fn margin_with(smallest: Int) -> Int { max(promised_margin, smallest) }

pub spec fn keeps_feed_order(days: [PlannedDay], latest_feed: Feed) -> Bool {
  is_in_order(days.flat_map(day => day.loads), latest_feed)
}

spec fn is_in_order(loads: [Load], latest_feed: Feed) -> Bool {
  every later in 0..loads.size {
    Int(latest_feed) <= Int(loads[later].feed)
      and every earlier in 0..later { Int(loads[earlier].feed) <= Int(loads[later].feed) }
  }
}

// A booking that doesn't fit finds no more in the bins than it would if nothing were suggested.
pub spec fn crowds_no_booking(
  days: [PlannedDay],
  needs: [Need],
  stock: Int,
  bin_space: Int,
) -> Bool {
  every i, day in days {
    day.need.booked.is_empty()
      or day.opening + pounds_in(day.need.booked) <= bin_space
      or day.opening == level_unaided(needs[..i], stock)
  }
}

// What's in the bins after these days, if only their bookings come.
pub spec fn level_unaided(needs: [Need], stock: Int) -> Int {
  claim if stock >= 0 { result >= 0 }
  claim if stock == 0 and are_unbooked(needs) { result == 0 }

  last = needs.last() else return stock
  max(0, level_unaided(needs[..needs.size - 1], stock) + pounds_in(last.booked) - last.eats)
}

spec fn are_unbooked(needs: [Need]) -> Bool {
  every need in needs { need.booked.is_empty() }
}

pub spec fn are_booked_in_order(needs: [Need], latest_feed: Feed) -> Bool {
  is_not_past_bookings(latest_feed, needs) and every later in 0..needs.size {
    every earlier in 0..later {
      bookings.are_in_order(needs[earlier].booked, needs[later].booked)
    }
  }
}

// Suggestions are in order with the bookings before them, and with those after them.
pub spec fn fits_between_bookings(loads: [Load], before: [Need], ahead: [Need]) -> Bool {
  every load in loads {
    is_past_bookings(load.feed, before) and is_not_past_bookings(load.feed, ahead)
  }
}

spec fn is_past_bookings(feed: Feed, needs: [Need]) -> Bool {
  every need in needs {
    every booked in need.booked { Int(booked.feed) <= Int(feed) }
  }
}

spec fn is_not_past_bookings(feed: Feed, needs: [Need]) -> Bool {
  every need in needs {
    every booked in need.booked { Int(feed) <= Int(booked.feed) }
  }
}

// No feed is ordered for the days after its own. The smallest load takes a feed further only if no
// later one could make it up, because that feed is booked or is the last that's due.
pub spec fn has_no_feed_late(loads: [Load], level: Int, ahead: [Need], smallest: Int) -> Bool {
  every load in loads {
    stays_in_its_days(load.feed, level + pounds_through(loads, load.feed), ahead, promised_margin)
      or (cannot_be_followed(load.feed, ahead)
        and stays_in_its_days(load.feed, level + pounds_through(loads, load.feed), ahead, smallest))
  }
}

spec fn cannot_be_followed(feed: Feed, ahead: [Need]) -> Bool {
  ahead.any(need => need.has_booked(feed)) or every need in ahead { not feed.is_before(need.feed) }
}

// With what's in the bins and what's booked, a feed comes to less than `margin` more than the birds
// will eat by its last day. Or else that feed is booked, so nothing later would be in order, and
// there's only enough to last until an order can follow a booking.
spec fn stays_in_its_days(feed: Feed, pounds: Int, ahead: [Need], margin: Int) -> Bool {
  pounds + pounds_booked(ahead, feed) < due_through(ahead, feed) + margin
    or (ahead.any(need => need.has_booked(feed)) and pounds < lacking_past_booking(ahead) + margin)
}

// The other feeds may be medicated, so not a pound of them is ordered for a withdrawal day, or for
// the day before one. With what's in the bins, they've all been eaten by then.
pub spec fn keeps_withdrawal_clear(loads: [Load], level: Int, ahead: [Need]) -> Bool {
  every i, need in ahead {
    if need.feed is :withdrawal and loads.any(load => load.feed is not :withdrawal) {
      level + pounds_through(loads, :finisher) <= ahead[..max(0, i - 1)].sum(it => it.eats)
    }
  }
}

// Booked earlier feed counts toward that margin too.
pub spec fn counts_bookings_in_margin(loads: [Load], level: Int, ahead: [Need]) -> Bool {
  if loads.any(load => load.feed is not :withdrawal) {
    leaves_margin_to_bookings(level + pounds_through(loads, :finisher), ahead)
  }
}

// The booked feed is eaten in time as well. Or else these pounds only last until a morning before
// the margin, when such a booking is still to come, and so don't hold it back by as much as a step.
spec fn leaves_margin_to_bookings(pounds: Int, ahead: [Need]) -> Bool {
  first = ahead.find_where(need => need.feed is :withdrawal) else return true
  margin = max(0, first - 1)
  pounds + pounds_booked(ahead, :finisher) <= ahead[..margin].sum(it => it.eats)
    or any i, need in ahead {
      need.has_earlier_feed_booked()
        and pounds < lacking_for(ahead[..min(i, margin)]) + promised_margin
    }
}

// No feed is ordered until there's enough for all the days before its own. That leaves out the days
// of a feed that the log or a booking has already gone past.
pub spec fn has_no_feed_early(loads: [Load], level: Int, ahead: [Need], latest_feed: Feed) -> Bool {
  every feed: Feed {
    every load in loads {
      if not feed.is_before(latest_feed) and feed.is_before(load.feed) {
        level + pounds_through(loads, feed) + head_start(load.feed, ahead)
          >= due_through(ahead, feed)
      }
    }
  }
}

// Withdrawal alone may start early. That's by a day, and by less than a step more, since the feed
// before it is rounded down.
spec fn head_start(feed: Feed, ahead: [Need]) -> Int {
  if feed is not :withdrawal { return 0 }
  first = ahead.find_where(need => need.feed is :withdrawal) else return 0
  promised_margin - 1 + if first > 0 { ahead[first - 1].eats } else { 0 }
}

// The last feed that's booked for these days, or else the last one delivered.
pub spec fn feed_reached(needs: [Need], latest_feed: Feed) -> Feed {
  claim if are_unbooked(needs) { result == latest_feed }

  last = needs.last() else return latest_feed
  last.booked.last()?.feed else feed_reached(needs[..needs.size - 1], latest_feed)
}

// These three count a feed together with those before it.
spec fn pounds_booked(needs: [Need], feed: Feed) -> Int {
  needs.sum(need => pounds_through(need.booked, feed))
}

spec fn pounds_through(loads: [Load], feed: Feed) -> Int {
  loads.sum(load => if feed.is_before(load.feed) { 0 } else { load.pounds })
}

spec fn due_through(needs: [Need], feed: Feed) -> Int {
  needs.sum(need => if feed.is_before(need.feed) { 0 } else { need.eats })
}

pub spec fn are_due_in_order(needs: [Need]) -> Bool {
  every later in 0..needs.size {
    every earlier in 0..later { not needs[later].feed.is_before(needs[earlier].feed) }
  }
}

// There's enough to last until the first open day. From each open day to the next, there's room for
// enough beside the bookings, both in the bins and before the withdrawal margin. Setup refuses a
// smallest load that's more than a truck holds, but a backup could have one.
pub spec fn can_be_fed(
  needs: [Need],
  stock: Int,
  bin_space: Int,
  truck: Int,
  smallest: Int,
) -> Bool {
  smallest <= truck and stock >= lacking_while_closed(needs) and every i, need in needs {
    if need.is_open() { has_room_for_stretch(needs[i..], bin_space, smallest) }
  }
}

spec fn has_room_for_stretch(ahead: [Need], bin_space: Int, smallest: Int) -> Bool {
  require not ahead.is_empty()

  pounds = ahead[0].eats + lacking_while_closed(ahead[1..]) + margin_with(smallest)
  pounds <= space_beside_bookings(ahead, bin_space)
    and pounds <= (space_before_margin(ahead) else pounds)
}

// There's no such limit unless earlier feed is booked, since Withdrawal can be ordered instead.
spec fn space_before_margin(ahead: [Need]) -> Int? {
  if not ahead.any(need => need.has_earlier_feed_booked()) { return none }
  first = try ahead.find_where(need => need.feed is :withdrawal)
  ahead[..max(0, first - 1)].sum(it => it.eats) - pounds_booked(ahead, :finisher)
}

spec fn space_beside_bookings(needs: [Need], bin_space: Int) -> Int {
  claim if bin_space >= 0 { 0 <= result <= bin_space }
  claim if bin_space >= 0 and are_unbooked(needs) { result == bin_space }

  if needs.is_empty() { return bin_space }
  for_tomorrow = space_beside_bookings(needs[1..], bin_space)
  max(0, min(bin_space, for_tomorrow + needs[0].eats) - pounds_in(needs[0].booked))
}

// What has to be there on the first morning for none of these days to run dry, with their bookings.
spec fn lacking_for(needs: [Need]) -> Int {
  claim 0 <= result <= needs.sum(need => need.eats)

  if needs.is_empty() { return 0 }
  max(0, needs[0].eats - pounds_in(needs[0].booked) + lacking_for(needs[1..]))
}

// The same, until a day that's open.
spec fn lacking_while_closed(needs: [Need]) -> Int {
  claim 0 <= result <= lacking_for(needs)

  if needs.is_empty() or needs[0].is_open() { return 0 }
  max(0, needs[0].eats - pounds_in(needs[0].booked) + lacking_while_closed(needs[1..]))
}

// The same, until the first open day after a booking.
spec fn lacking_past_booking(needs: [Need]) -> Int {
  claim lacking_while_closed(needs) <= result <= lacking_for(needs)

  if needs.is_empty() or not needs[0].booked.is_empty() { return lacking_while_closed(needs) }
  needs[0].eats + lacking_past_booking(needs[1..])
}

// The plan always comes from `lay_out`, whose claims have the rest of its rules.
pub fn plan(needs: [Need], supply: Supply) -> List<PlannedDay> {
  proved require are_booked_in_order(needs, supply.latest_feed)

  claim has_no_small_load(result, supply.smallest_load)
  claim can_all_be_sent(result, supply.truck, supply.smallest_load)

  // A plan that the mill can send stays just as it is.
  spec with_any_load = lay_out(needs, Supply { ..supply, smallest_load: 0 })
  claim if can_all_be_sent(with_any_load, supply.truck, supply.smallest_load) {
    result == with_any_load
  }

  usual = lay_out(needs, Supply { ..supply, smallest_load: 0 })
  if usual.all(day => supply.can_send(total_pounds(day.loads))) { return usual }

  shared = lay_out(needs, supply, caps: shared_sizes(needs, supply))
  better = better_orders(shared, supply) else return shared
  lay_out(needs, supply, chosen: better)
}

// The last suggestion, where making it up brings `spare` pounds that the birds won't eat.
pub data MadeUpLoad { age: Age, needed: Int, spare: Int }

pub fn made_up_load(days: [PlannedDay]) -> MadeUpLoad? {
  spec needs = days.map(day => day.need)
  claim if every i, day in days {
    day.loads.is_empty()
      or day.opening + pounds_in(day.loads) < lacking_for(needs[i..]) + promised_margin
  } {
    result is none
  }

  last = try days.find_last_where(day => not day.loads.is_empty())
  needed = level_to_last(days[last..].map(day => day.need)) - days[last].opening
  spare = total_pounds(days[last].loads) - needed
  if spare < order_step { none } else { MadeUpLoad { age: days[last].need.age, needed, spare } }
}

// The last open day before the bins first run dry, if it has room for more than the mill will send.
pub fn day_for_short_load(days: [PlannedDay], supply: Supply) -> Age? {
  claim if supply.smallest_load == 0 { result is none }

  dry = try days.find_where(day => day.runs_dry())
  last = try days[..=dry].find_last_where(day => day.need.is_open())
  ahead = days[last..].map(day => day.need)
  most = most_to_order(ahead, days[last].opening, supply.bin_space, supply.smallest_load)
  if supply.can_send(most) { none } else { days[last].need.age }
}

// Caps the suggestions before a made-up load, latest first, so that they give up its spare pounds.
fn shared_sizes(needs: [Need], supply: Supply) -> List<Size> {
  proved require are_booked_in_order(needs, supply.latest_feed)

  var days = lay_out(needs, supply), giver = needs.size - 1
  var caps = caps_of(days, supply), best = List<Size>()

  // Later suggestions have been capped by this much already, to no avail so far.
  var offered = 0
  while giver >= 0 {
    spare = rounded_down(made_up_load(days)?.spare else break)
    pounds = total_pounds(days[giver].loads)
    cap = max(pounds - (spare - offered), max(supply.smallest_load, pounds_to_keep(days[giver..])))
    is_last = days[giver + 1..].all(day => day.loads.is_empty())
    if cap < pounds and not is_last {
      caps[sizes_of(days[..giver]).size] = cap
      offered += pounds - cap
      tried = lay_out(needs, supply, caps: caps)
      if tried[tried.size - 1].closing() < days[days.size - 1].closing() {
        (days, best, caps, offered) = (tried, caps, caps_of(tried, supply), 0)
        giver = needs.size - 1
        continue
      }
    }

    // A cap that didn't help is kept, since with an earlier one it may make room for a load sooner.
    giver -= 1
  }

  best
}

// The made-up load may be several trucks, and none of them should grow if they come apart.
fn caps_of(days: [PlannedDay], supply: Supply) -> List<Size> {
  var caps = sizes_of(days)
  if edit caps.last() is some(last) { last = supply.smallest_load }
  caps
}

fn sizes_of(days: [PlannedDay]) -> List<Size> {
  days.filter(day => not day.loads.is_empty()).map(day => total_pounds(day.loads))
}

// The first day's feed that the last suggestion couldn't replace, as a later feed is booked first.
fn pounds_to_keep(days: [PlannedDay]) -> Int {
  last = days.find_last_where(day => not day.loads.is_empty()) else return 0
  booked = days[..last].flat_map(day => day.need.booked).last() else return 0
  total_pounds(days[0].loads.filter(load => load.feed.is_before(booked.feed)))
}

// Each day's order in a plan that leaves less than this one, if there is one. The days until the
// bins last run dry stay as they are.
fn better_orders(days: [PlannedDay], supply: Supply) -> List<Size>? {
  start = (days.find_last_where(day => day.runs_dry()) else -1) + 1
  if made_up_load(days[start..]) is none { return none }

  var orders: List<Size> = days.map(day => total_pounds(day.loads))
  steps = try fewer_trucks.search(Problem {
    days: open_days(days[start..], supply),
    smallest: supply.smallest_load / order_step,
    truck: supply.truck / order_step,
    total: orders[start..].sum() / order_step,
    trucks: orders[start..].sum(pounds => supply.trucks_for(pounds)),
  })

  var next = 0
  for i in start..days.size {
    if not days[i].need.is_open() { continue }
    orders[i] = steps[next] * order_step
    next += 1
  }

  orders
}

// The limits that any other way of ordering has to keep, on days that this plan keeps the birds
// fed.
fn open_days(days: [PlannedDay], supply: Supply) -> List<OpenDay> {
  needs = days.map(day => day.need)
  goal = rounded_up(level_to_last(needs) - days[0].opening)
  var open = List<OpenDay>(), ordered: Size = 0, latest_feed = supply.latest_feed
  for i, day in days {
    ahead = needs[i..]

    // Each limit is worked out as if no more had been ordered than it takes to reach this day.
    extra = min(ordered, rounded_down(day.opening))
    (before, level) = (ordered - extra, day.opening - extra)

    // A booking shuts out the earlier feeds, so they keep what this plan has for their days.
    if day.need.booked.last() is some(last) and latest_feed.is_before(last.feed) {
      latest_feed = last.feed
      lacking = due_before(ahead, last.feed) - (day.delivered() - last.pounds) - level
      kept = min(before + rounded_down(lacking), min(ordered, goal))
      if edit open.last() is some(chance) { chance.least = max(chance.least, kept / order_step) }
    }

    if not day.need.is_open() { continue }
    until_next_chance = day.need.eats + level_to_open_day(ahead[1..])
    with_spare_day = min(until_next_chance + day.need.eats, level_to_last(ahead))
    room = rounded_down(highest_level(ahead, supply.bin_space) - level)
    most = most_in_its_days(days[i..], level, supply)
    open.push(OpenDay {
      least: (before + rounded_up(until_next_chance - level)) / order_step,
      most: (before + most) / order_step,
      comfortable: (before + room - headroom_of(supply.bin_space)) / order_step,
      with_spare_day: (before + rounded_up(with_spare_day - level)) / order_step,
      most_trucks: max(1, supply.trucks_for(total_pounds(day.loads))),
    })

    ordered += total_pounds(day.loads)
  }

  open
}

// The most to order on top of `level`, if a booked feed is to go no further past its days than it
// would with no smallest load, or than it does in this plan.
fn most_in_its_days(days: [PlannedDay], level: Size, supply: Supply) -> Size {
  ahead = days.map(day => day.need)
  most = most_to_order(ahead, level, supply.bin_space, supply.smallest_load)
  feed = earliest_booked(ahead)
  last = ahead.find_last_where(need => need.has_booked(feed)) else return most
  if not ahead.any(need => feed.is_before(need.feed)) { return most }
  planned = days[0].opening - level + sizes_of(days[..last]).sum()
  min(most, max(planned, most_to_order(ahead, level, supply.bin_space, 0)))
}

// Each suggestion in turn keeps to its cap, if it has one, unless the birds need more. A day that
// has a `chosen` order gets just that, if it keeps the rules.
fn lay_out(
  needs: [Need],
  supply: Supply,
  caps: [Size] = [],
  chosen: [Size] = [],
) -> List<PlannedDay> {
  proved require are_booked_in_order(needs, supply.latest_feed)

  claim result.map(day => day.need) == needs
  claim levels_follow(result, supply.stock)
  claim fits_the_bins(result, supply.bin_space)
  claim crowds_no_booking(result, needs, supply.stock, supply.bin_space)
  claim keeps_feed_order(result, supply.latest_feed)
  claim every i, day in result { fits_between_bookings(day.loads, needs[..i], needs[i..]) }
  claim every day in result { day.need.is_open() or day.loads.is_empty() }
  claim has_no_small_load(result, supply.smallest_load)
  claim can_all_be_sent(result, supply.truck, supply.smallest_load)
  claim every i, day in result {
    is_needed(day.loads, day.opening, needs[i..], supply.truck, supply.smallest_load)
  }

  claim every i, day in result {
    has_no_feed_late(day.loads, day.opening, needs[i..], supply.smallest_load)
  }

  claim every i, day in result { keeps_withdrawal_clear(day.loads, day.opening, needs[i..]) }
  claim every i, day in result {
    counts_bookings_in_margin(day.loads, day.opening, needs[i..])
  }

  claim if are_due_in_order(needs) {
    every i, day in result {
      has_no_feed_early(
        day.loads,
        day.opening,
        needs[i..],
        feed_reached(needs[..i], supply.latest_feed),
      )
    }
  }

  // These are the two harms: birds that go hungry, and feed that's paid for and never eaten.
  claim if can_be_fed(needs, supply.stock, supply.bin_space, supply.truck, supply.smallest_load) {
    every day in result { not day.runs_dry() }
  }

  claim if result.any(day => not day.loads.is_empty()) {
    result[result.size - 1].closing() < level_unaided(needs, 0) + margin_with(supply.smallest_load)
  }

  var days = List<PlannedDay>(), level = supply.stock, latest_feed = supply.latest_feed
  for i, need in needs {
    invariant keeps_feed_order(days, supply.latest_feed)
    invariant Int(supply.latest_feed) <= Int(latest_feed)
    invariant every load in days.flat_map(day => day.loads) { Int(load.feed) <= Int(latest_feed) }
    invariant is_past_bookings(latest_feed, needs[..i])
      and is_not_past_bookings(latest_feed, needs[i..])
    invariant every j, day in days { fits_between_bookings(day.loads, needs[..j], needs[j..]) }

    invariant has_no_small_load(days, supply.smallest_load)
    invariant can_all_be_sent(days, supply.truck, supply.smallest_load)
    invariant every j, day in days {
      is_needed(day.loads, day.opening, needs[j..], supply.truck, supply.smallest_load)
    }

    invariant crowds_no_booking(days, needs, supply.stock, supply.bin_space)
    invariant level >= level_unaided(needs[..i], supply.stock)
    invariant level == level_unaided(needs[..i], supply.stock)
      or level <= space_beside_bookings(needs[i..], supply.bin_space)

    invariant if can_be_fed(
      needs, supply.stock, supply.bin_space, supply.truck, supply.smallest_load,
    ) {
      level >= lacking_while_closed(needs[i..]) and every day in days { not day.runs_dry() }
    }

    invariant if days.any(day => not day.loads.is_empty()) {
      level
        < max(lacking_for(needs[i..]), level_unaided(needs[..i], 0))
          + margin_with(supply.smallest_load)
    }

    invariant every j, day in days {
      has_no_feed_late(day.loads, day.opening, needs[j..], supply.smallest_load)
    }

    invariant every j, day in days { keeps_withdrawal_clear(day.loads, day.opening, needs[j..]) }
    invariant every j, day in days {
      counts_bookings_in_margin(day.loads, day.opening, needs[j..])
    }

    invariant if are_due_in_order(needs) {
      every j, day in days {
        has_no_feed_early(
          day.loads,
          day.opening,
          needs[j..],
          feed_reached(needs[..j], supply.latest_feed),
        )
      }
    }

    // The plan goes past a feed only once the bins have enough for its days.
    invariant if are_due_in_order(needs) {
      has_enough_before(
        latest_feed,
        feed_reached(needs[..i], supply.latest_feed),
        level,
        needs[i..],
      )
    }

    usual = if need.is_open() { order_size(needs[i..], level, supply, latest_feed) } else { 0 }
    cap = caps.get(days.count(day => not day.loads.is_empty()))
    pounds = size_for_the_mill(usual, cap, chosen.get(i), needs[i..], level, supply)
    loads = split_by_feed(pounds, needs[i..], level, latest_feed, supply.smallest_load)
    if loads.last() is some(last) { latest_feed = last.feed }
    if need.booked.last() is some(last) { latest_feed = last.feed }
    spec reached = feed_reached(needs[..i], supply.latest_feed)
    prove if are_due_in_order(needs) and need.booked.is_empty() {
      has_enough_before(latest_feed, reached, level + pounds, needs[i..])
    }

    proof enough_lasts_a_day(latest_feed, reached, level + pounds, needs[i..])
    day = PlannedDay { need, opening: level, loads }
    level = day.closing()
    days.push(day)
  }

  days
}

spec fn has_enough_before(latest_feed: Feed, reached: Feed, level: Int, ahead: [Need]) -> Bool {
  every feed: Feed {
    if Int(reached) <= Int(feed) < Int(latest_feed) {
      level + head_start(latest_feed, ahead) >= due_through(ahead, feed)
    }
  }
}

proof fn enough_lasts_a_day(latest_feed: Feed, reached: Feed, level: Int, ahead: [Need]) {
  require not ahead.is_empty()

  claim if are_due_in_order(ahead) and has_enough_before(latest_feed, reached, level, ahead) {
    has_enough_before(latest_feed, reached, max(0, level - ahead[0].eats), ahead[1..])
  }
}

// How much to order on an open day, which is the first of `ahead`, if the mill sends any amount.
fn order_size(ahead: [Need], level: Size, supply: Supply, latest_feed: Feed) -> Size {
  require not ahead.is_empty() and ahead[0].is_open()

  claim result == 0 or level + result <= space_beside_bookings(ahead, supply.bin_space)
  claim result == 0 or level + result < lacking_for(ahead) + order_step
  claim result == 0 or can_precede_bookings(level + result, ahead, 0)
  claim if has_room_for_stretch(ahead, supply.bin_space, 0) {
    level + result >= ahead[0].eats + lacking_while_closed(ahead[1..])
  }

  remaining = level_to_last(ahead)
  until_next_chance = ahead[0].eats + level_to_open_day(ahead[1..])

  // Waiting leaves room for a fuller truck, but a day's feed is kept spare in case one is late.
  is_low = level < min(until_next_chance + ahead[0].eats, remaining)
  shut_out = shut_out_by_booking(ahead, level, latest_feed)
  if not is_low and shut_out == 0 { return 0 }

  room = rounded_down(highest_level(ahead, supply.bin_space) - level)
  to_finish = rounded_up(remaining - level)
  most = min(min(room, to_finish), limit_of_earlier_feed(ahead, level) else room)

  headroom = headroom_of(supply.bin_space)
  full_load = rounded_down(min(rounded_down(supply.bin_space - level) - headroom, supply.truck))
  usual = min(
    usual_order(full_load, to_finish),
    usual_before_booking(ahead, level, room - headroom) else most,
  )

  // An order takes that room, or a second truck, only if the birds would otherwise go hungry.
  pounds = min(most, max(usual, rounded_up(until_next_chance - level)))

  // Less than a day of an earlier feed isn't worth a truck of its own.
  if is_low or min(pounds, shut_out) > ahead[0].eats { pounds } else { 0 }
}

// The top twentieth of the bins is left free, in case the birds eat less than was forecast.
fn headroom_of(bin_space: Size) -> Size { rounded_down(bin_space / 20) }

// Makes an order up to a size that the mill will send. It's resized or moved if that feeds the
// birds longer, or keeps it to one truck and out of the headroom.
fn size_for_the_mill(
  usual: Size,
  cap: Size?,
  chosen: Size?,
  ahead: [Need],
  level: Size,
  supply: Supply,
) -> Size {
  require not ahead.is_empty()
  proved require usual == 0 or ahead[0].is_open()

  claim if supply.smallest_load == 0 { result == usual }
  claim result == 0 or (ahead[0].is_open() and result >= supply.smallest_load)
  claim splits_into_trucks(result, supply.truck, supply.smallest_load)
  claim if supply.smallest_load > 0 and result > 0 {
    level + result <= space_beside_bookings(ahead, supply.bin_space)
      and can_precede_bookings(level + result, ahead, supply.smallest_load)
      and level < lacking_for(ahead)
      and is_just_enough(result, lacking_for(ahead) - level, supply.truck, supply.smallest_load)
  }

  claim if 0 < supply.smallest_load <= supply.truck
      and ahead[0].is_open()
      and has_room_for_stretch(ahead, supply.bin_space, supply.smallest_load) {
    level + result >= ahead[0].eats + lacking_while_closed(ahead[1..])
  }

  smallest = supply.smallest_load
  if smallest == 0 or not ahead[0].is_open() { return usual }
  to_finish = rounded_up(level_to_last(ahead) - level)
  most = min(most_to_order(ahead, level, supply.bin_space, smallest), supply.made_up(to_finish))
  to_next_chance = rounded_up(ahead[0].eats + level_to_open_day(ahead[1..]) - level)
  spec enough = supply.made_up(to_next_chance)
  prove if to_next_chance > 0
      and smallest <= supply.truck
      and has_room_for_stretch(ahead, supply.bin_space, smallest) {
    enough <= most
  }

  sendable = sendable_up_to(most, supply)
  largest = sendable.last() else return 0
  least = min(largest, to_next_chance)
  var sizes: List<Size> = if to_next_chance == 0 { [0] } else { [] }
  sizes += sendable.filter(pounds => pounds >= least)
  if chosen is some(pounds) and sizes.has(pounds) { return pounds }

  room = rounded_down(highest_level(ahead, supply.bin_space) - level)
  comfortable = max(usual, min(room - headroom_of(supply.bin_space), supply.truck))
  wanted = if usual == 0 { 0 } else { max(least, min(usual, cap else usual)) }
  chances = later_chances(ahead, level, supply)
  reach = lookahead.reaches(
    chances,
    smallest / order_step,
    supply.truck / order_step,
    to_finish / order_step,
  )

  // Feeding the birds comes first. Then an order is enlarged, cut or put off, in that order, before
  // it takes the headroom or a second truck.
  sizes.min_by(pounds => {
    fed = reach[min(pounds, to_finish) / order_step]
    (-fed, pounds > comfortable, pounds < wanted, (pounds - wanted).abs())
  }) else panic("the smallest load fits")
}

// From the smallest to the largest.
fn sendable_up_to(most: Size, supply: Supply) -> List<Size> {
  claim every pounds in result {
    0 < pounds <= most
      and pounds % order_step == 0
      and splits_into_trucks(pounds, supply.truck, supply.smallest_load)
  }

  claim every pounds in 1..=most {
    if pounds % order_step == 0 and splits_into_trucks(pounds, supply.truck, supply.smallest_load) {
      result.last() is some(largest) and pounds <= largest
    }
  }

  var sizes = List<Size>()
  for pounds in order_step..=most by order_step {
    if supply.can_send(pounds) { sizes.push(pounds) }
  }

  sizes
}

// The open days after the first, each as it is when just enough has been ordered to reach it.
fn later_chances(ahead: [Need], level: Size, supply: Supply) -> List<Chance> {
  var chances = List<Chance>(), opening = level, ordered: Size = 0
  for i, need in ahead {
    if i > 0 and need.is_open() {
      most = ordered + most_to_order(ahead[i..], opening, supply.bin_space, supply.smallest_load)
      chances.push(Chance { least: ordered / order_step, most: most / order_step })
    }

    left = opening + total_pounds(need.booked) - need.eats
    ordered += rounded_up(-left)
    opening = left + rounded_up(-left)
  }

  chances
}

// No order is larger than this, even to keep the birds fed. Ahead of a booking, it may be over the
// usual order by as much as making that up could add.
fn most_to_order(ahead: [Need], level: Size, bin_space: Size, smallest: SmallestLoad) -> Size {
  require not ahead.is_empty() and ahead[0].is_open()

  claim result == 0 or level + result <= space_beside_bookings(ahead, bin_space)
  claim every pounds in max(1, smallest)..=result {
    if level + pounds < lacking_for(ahead) + margin_with(smallest) {
      can_precede_bookings(level + pounds, ahead, smallest)
    }
  }

  spec short = ahead[0].eats + lacking_while_closed(ahead[1..]) - level
  claim if short > 0 and has_room_for_stretch(ahead, bin_space, smallest) {
    result >= max(short, smallest) and result + order_step >= short + smallest
  }

  room = rounded_down(highest_level(ahead, bin_space) - level)
  most = min(room, limit_of_earlier_feed(ahead, level) else room)
  usual = usual_before_booking(ahead, level, room) else return most
  min(most, usual + max(0, smallest - order_step))
}

// What `split_by_feed` needs to know of an order, which brings the bins to `pounds`.
spec fn can_precede_bookings(pounds: Int, ahead: [Need], smallest: Int) -> Bool {
  feed = earliest_booked(ahead)
  stays_in_its_days(feed, pounds, ahead, margin_with(smallest))
    and (feed is :withdrawal or can_be_earlier_feed(pounds, ahead))
}

spec fn can_be_earlier_feed(pounds: Int, ahead: [Need]) -> Bool {
  leaves_margin_to_bookings(pounds, ahead) and every i, need in ahead {
    if need.feed is :withdrawal { pounds <= ahead[..max(0, i - 1)].sum(it => it.eats) }
  }
}

// Fills the truck, unless that would leave only a dribble for the last one to bring.
fn usual_order(full_load: Size, to_finish: Size) -> Size {
  dribble = rounded_down(full_load / 4)
  if full_load < to_finish < full_load + dribble { to_finish - dribble } else { full_load }
}

// Ahead of a booking, an order leaves `room` for it and counts it toward its feed's days. But it
// may always be enough to last past that booking, or a dribble would have to follow.
fn usual_before_booking(ahead: [Need], level: Size, room: Int) -> Size? {
  if ahead.all(need => need.booked.is_empty()) { return none }
  feed = earliest_booked(ahead)
  lacking = rounded_up(eaten_through(ahead, feed) - booked_through(ahead, feed) - level)
  max(min(room, lacking), rounded_up(level_past_booking(ahead) - level))
}

// While earlier feed is booked, only earlier feed can come before it. The two together have to be
// eaten before the margin, but feed that just lasts until the booking doesn't hold that back.
fn limit_of_earlier_feed(ahead: [Need], level: Size) -> Size? {
  claim (result is none) == (space_before_margin(ahead) is none)
  claim if result is some(limit) and space_before_margin(ahead) is some(space) {
    level + limit > space - order_step
  }

  claim if result is some(limit) {
    limit % order_step == 0
      and every pounds in 1..=limit { can_be_earlier_feed(level + pounds, ahead) }
  }

  last = try ahead.find_last_where(need => need.has_earlier_feed_booked())
  margin = max(0, (try ahead.find_where(need => need.feed is :withdrawal)) - 1)
  space = (try eaten_before_margin(ahead)) - level
  beside_bookings = rounded_down(space - booked_through(ahead, :finisher))
  until_booking = rounded_up(level_to_last(ahead[..min(last, margin)]) - level)
  min(rounded_down(space), max(beside_bookings, until_booking))
}

// What the earlier feeds lack, if a later one is booked to come before the next open day.
fn shut_out_by_booking(ahead: [Need], level: Size, latest_feed: Feed) -> Int {
  require not ahead.is_empty()

  next = ahead[1..].find_where(need => need.is_open() or not need.booked.is_empty()) else return 0
  feed = ahead[1 + next].booked.first()?.feed else return 0
  if not latest_feed.is_before(feed) { return 0 }
  max(0, due_before(ahead, feed) - level)
}

// What the birds should eat of the feeds before this one.
fn due_before(ahead: [Need], feed: Feed) -> Int {
  due = ahead.sum(need => if need.feed.is_before(feed) { need.eats } else { 0 })
  min(due, eaten_before_margin(ahead) else due)
}

// The least that the bins can open with, if they and the bookings are to feed all these days.
fn level_to_last(needs: [Need]) -> Size {
  claim result == lacking_for(needs)

  first = needs.first() else return 0
  max(0, first.eats - total_pounds(first.booked) + level_to_last(needs[1..]))
}

// The same, but only until the first open day.
fn level_to_open_day(needs: [Need]) -> Size {
  claim result == lacking_while_closed(needs)

  first = needs.first() else return 0
  if first.is_open() { return 0 }
  max(0, first.eats - total_pounds(first.booked) + level_to_open_day(needs[1..]))
}

// The same, but until the first open day that follows a booking.
fn level_past_booking(needs: [Need]) -> Size {
  claim result == lacking_past_booking(needs)

  first = needs.first() else return 0
  if first.booked.is_empty() {
    first.eats + level_past_booking(needs[1..])
  } else {
    level_to_open_day(needs)
  }
}

// The most that the bins can open with, and take no space that a booking needs.
fn highest_level(needs: [Need], bin_space: Size) -> Size {
  claim result == space_beside_bookings(needs, bin_space)

  first = needs.first() else return bin_space
  filled = min(bin_space, first.eats + highest_level(needs[1..], bin_space))
  max(0, filled - total_pounds(first.booked))
}

// No suggestion may go past this feed.
fn earliest_booked(needs: [Need]) -> Feed {
  claim is_not_past_bookings(result, needs)
  claim needs.any(need => need.has_booked(result))
    or (result is :withdrawal and are_unbooked(needs))
  claim every feed: Feed {
    if feed.is_before(result) { pounds_booked(needs, feed) == 0 }
  }

  Feed.all.first_where(feed => needs.any(need => need.has_booked(feed))) else :withdrawal
}

// A load that's made up never goes on to a feed that the program doesn't have.
fn last_feed_due(needs: [Need], latest_feed: Feed) -> Feed {
  claim not result.is_before(latest_feed)
    and every need in needs { not result.is_before(need.feed) }
  claim result == latest_feed or needs.any(need => need.feed == result)

  var last = latest_feed
  for need in needs {
    if last.is_before(need.feed) { last = need.feed }
  }

  last
}

// What's in the bins is eaten first. So each feed gets what's still lacking up to its last day, and
// a feed that has been passed gets nothing. The last that's in order with the bookings gets the
// rest.
fn split_by_feed(
  pounds: Size,
  ahead: [Need],
  level: Size,
  latest_feed: Feed,
  smallest: Size,
) -> List<Load> {
  proved require is_not_past_bookings(latest_feed, ahead)
  proved require pounds == 0 or can_precede_bookings(level + pounds, ahead, smallest)

  claim pounds_in(result) == pounds and result.is_empty() == (pounds == 0)
  claim is_in_order(result, latest_feed)
  claim if are_due_in_order(ahead) { has_no_feed_early(result, level, ahead, latest_feed) }
  claim keeps_withdrawal_clear(result, level, ahead)
  claim counts_bookings_in_margin(result, level, ahead)
  claim has_no_feed_late(result, level, ahead, smallest)
  claim every load in result { is_not_past_bookings(load.feed, ahead) }

  if pounds == 0 { return [] }
  (booked, due) = (earliest_booked(ahead), last_feed_due(ahead, latest_feed))
  last_feed = if due.is_before(booked) { due } else { booked }
  prove if due.is_before(booked) {
    due_through(ahead, due) == ahead.sum(need => need.eats)
      and due_through(ahead, booked) == ahead.sum(need => need.eats)
      and pounds_booked(ahead, due) == 0
      and pounds_booked(ahead, booked) >= 0
  }

  // The other feeds are rounded up, but never into the day before the withdrawal days.
  most = if last_feed is :withdrawal and eaten_before_margin(ahead) is some(eaten) {
    min(pounds, rounded_down(eaten - level))
  } else {
    pounds
  }

  var loads = earlier_loads(most, ahead, level, latest_feed, last_feed)
  prove pounds_through(loads, :finisher) == pounds_in(loads)
  rest = pounds - total_pounds(loads)
  if rest > 0 { loads.push(Load { feed: last_feed, pounds: rest }) }
  loads
}

// Shares up to `most` pounds among the feeds from `first_feed` until the one before `last_feed`.
fn earlier_loads(
  most: Size,
  ahead: [Need],
  level: Size,
  first_feed: Feed,
  last_feed: Feed,
) -> List<Load> {
  claim pounds_in(result) <= most and is_in_order(result, first_feed)
  claim every load in result {
    load.feed.is_before(last_feed)
      and level + pounds_through(result, load.feed) < due_through(ahead, load.feed) + order_step
  }

  claim every feed: Feed {
    if not feed.is_before(first_feed) and feed.is_before(last_feed) {
      level + pounds_through(result, feed) >= due_through(ahead, feed)
        or (pounds_through(result, feed) == most
          and every load in result { not feed.is_before(load.feed) })
    }
  }

  var loads = List<Load>(), given: Size = 0
  for feed in [Feed.starter, :grower, :finisher] {
    if feed.is_before(first_feed) or not feed.is_before(last_feed) { continue }
    share = min(most - given, rounded_up(eaten_through(ahead, feed) - level - given))
    if share > 0 { loads.push(Load { feed, pounds: share }) }
    given += share
  }

  loads
}

// What's eaten until a day before the withdrawal days, if there are any. That day is a margin for
// birds that eat less than was forecast.
fn eaten_before_margin(ahead: [Need]) -> Int? {
  claim (result is none) == every need in ahead { need.feed is not :withdrawal }
  claim if ahead.find_where(need => need.feed is :withdrawal) is some(first) {
    result == ahead[..max(0, first - 1)].sum(it => it.eats)
  }

  claim every i, need in ahead {
    if need.feed is :withdrawal and result is some(eaten) {
      eaten <= ahead[..max(0, i - 1)].sum(it => it.eats)
    }
  }

  claim if result is some(eaten) and are_due_in_order(ahead) {
    eaten + head_start(:withdrawal, ahead) == due_through(ahead, :finisher) + promised_margin - 1
  }

  first = try ahead.find_where(need => need.feed is :withdrawal)
  ahead[..max(0, first - 1)].sum(need => need.eats)
}

fn eaten_through(needs: [Need], feed: Feed) -> Int {
  needs.sum(need => if feed.is_before(need.feed) { 0 } else { need.eats })
}

fn booked_through(needs: [Need], feed: Feed) -> Int {
  claim result == pounds_booked(needs, feed)

  needs.sum(need => {
    need.booked.sum(load => if feed.is_before(load.feed) { 0 } else { load.pounds })
  })
}

fn rounded_down(pounds: Int) -> Size { max(0, pounds) / order_step * order_step }

fn rounded_up(pounds: Int) -> Size { max(0, pounds).ceil_div(order_step) * order_step }
