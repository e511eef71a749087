// What a plan promises, in the words that the claims use. None of this is run, and it restates the
// code on purpose, so that one slip can't change both.
part of orders

// The claims have their own figure, so that a larger step can't loosen them unnoticed.
const promised_margin = 500

spec fn pounds_in(loads: [Load]) -> Int { loads.sum(load => load.pounds) }

// Each morning's level follows from the day before.
pub spec fn levels_follow(days: [PlannedDay], stock: Int) -> Bool {
  every i, day in days {
    day.opening == if i == 0 { stock } else { days[i - 1].closing() }
  }
}

pub spec fn fits_the_bins(days: [PlannedDay], bin_space: Int) -> Bool {
  every day in days {
    day.loads.is_empty() or day.opening + total_pounds(day.loads) <= bin_space
  }
}

// Each suggestion splits into trucks that carry from the smallest load up to a full truck.
pub spec fn can_all_be_sent(days: [PlannedDay], truck: Int, smallest: Int) -> Bool {
  every day in days { splits_into_trucks(pounds_in(day.loads), truck, smallest) }
}

// So none is under the smallest load.
pub proof fn has_no_small_load(days: [PlannedDay], truck: Volume, smallest: SmallestLoad) {
  require can_all_be_sent(days, truck, smallest)

  claim every day in days { day.loads.is_empty() or pounds_in(day.loads) >= smallest }
}

spec fn splits_into_trucks(pounds: Int, truck: Int, smallest: Int) -> Bool {
  trucks = trucks_needed(pounds, truck)
  trucks * smallest <= pounds <= trucks * truck
}

spec fn trucks_needed(pounds: Int, truck: Int) -> Int { (pounds + truck - 1) / truck }

// A load is suggested only if the birds lack something. It's less than a step more than they lack,
// or else it's less than the mill's smallest more, and each of its trucks has just that.
pub spec fn is_needed(loads: [Load], level: Int, ahead: [Need], truck: Int, smallest: Int) -> Bool {
  loads.is_empty()
    or (level < lacking_for(ahead)
      and is_just_enough(pounds_in(loads), lacking_for(ahead) - level, truck, smallest))
}

spec fn is_just_enough(pounds: Int, lacking: Int, truck: Int, smallest: Int) -> Bool {
  pounds < lacking + promised_margin
    or (pounds < lacking + smallest and pounds == trucks_needed(pounds, truck) * smallest)
}

// An order can't always come closer than this to what's wanted.
pub spec fn margin_with(smallest: Int) -> Int { max(promised_margin, smallest) }

pub spec fn keeps_feed_order(days: [PlannedDay], latest_feed: Feed) -> Bool {
  is_in_order(days.flat_map(day => day.loads), latest_feed)
}

spec fn is_in_order(loads: [Load], latest_feed: Feed) -> Bool {
  every later in 0..loads.size {
    Int(latest_feed) <= Int(loads[later].feed)
      and every earlier in 0..later { Int(loads[earlier].feed) <= Int(loads[later].feed) }
  }
}

// A booking that doesn't fit finds no more in the bins than it would if nothing were suggested.
pub spec fn crowds_no_booking(
  days: [PlannedDay],
  needs: [Need],
  stock: Int,
  bin_space: Int,
) -> Bool {
  every i, day in days {
    day.need.booked.is_empty()
      or day.opening + pounds_in(day.need.booked) <= bin_space
      or day.opening == level_unaided(needs[..i], stock)
  }
}

// What's in the bins after these days, if only their bookings come.
pub spec fn level_unaided(needs: [Need], stock: Int) -> Int {
  claim if stock >= 0 { result >= 0 }
  claim if stock == 0 and are_unbooked(needs) { result == 0 }

  last = needs.last() else return stock
  max(0, level_unaided(needs[..needs.size - 1], stock) + pounds_in(last.booked) - last.eats)
}

spec fn are_unbooked(needs: [Need]) -> Bool {
  every need in needs { need.booked.is_empty() }
}

pub spec fn are_booked_in_order(needs: [Need], latest_feed: Feed) -> Bool {
  is_not_past_bookings(latest_feed, needs) and every later in 0..needs.size {
    every earlier in 0..later {
      bookings.are_in_order(needs[earlier].booked, needs[later].booked)
    }
  }
}

// Suggestions are in order with the bookings before them, and with those after them.
pub spec fn fits_between_bookings(loads: [Load], before: [Need], ahead: [Need]) -> Bool {
  every load in loads {
    is_past_bookings(load.feed, before) and is_not_past_bookings(load.feed, ahead)
  }
}

spec fn is_past_bookings(feed: Feed, needs: [Need]) -> Bool {
  every need in needs {
    every booked in need.booked { Int(booked.feed) <= Int(feed) }
  }
}

spec fn is_not_past_bookings(feed: Feed, needs: [Need]) -> Bool {
  every need in needs {
    every booked in need.booked { Int(feed) <= Int(booked.feed) }
  }
}

// No feed is ordered for the days after its own. The smallest load takes a feed further only if no
// later one could make it up, because that feed is booked or is the last that's due.
pub spec fn has_no_feed_late(loads: [Load], level: Int, ahead: [Need], smallest: Int) -> Bool {
  every load in loads {
    stays_in_its_days(load.feed, level + pounds_through(loads, load.feed), ahead, promised_margin)
      or (cannot_be_followed(load.feed, ahead)
        and stays_in_its_days(load.feed, level + pounds_through(loads, load.feed), ahead, smallest))
  }
}

spec fn cannot_be_followed(feed: Feed, ahead: [Need]) -> Bool {
  ahead.any(need => need.has_booked(feed)) or every need in ahead { not feed.is_before(need.feed) }
}

// With what's in the bins and what's booked, a feed comes to less than `margin` more than the birds
// will eat by its last day. Or else that feed is booked, so nothing later would be in order, and
// there's only enough to last until an order can follow a booking.
spec fn stays_in_its_days(feed: Feed, pounds: Int, ahead: [Need], margin: Int) -> Bool {
  pounds + pounds_booked(ahead, feed) < due_through(ahead, feed) + margin
    or (ahead.any(need => need.has_booked(feed)) and pounds < lacking_past_booking(ahead) + margin)
}

// The other feeds may be medicated, so not a pound of them is ordered for a withdrawal day, or for
// the day before one. With what's in the bins, they've all been eaten by then.
pub spec fn keeps_withdrawal_clear(loads: [Load], level: Int, ahead: [Need]) -> Bool {
  every i, need in ahead {
    if need.feed is :withdrawal and loads.any(load => load.feed is not :withdrawal) {
      level + pounds_through(loads, :finisher) <= ahead[..max(0, i - 1)].sum(it => it.eats)
    }
  }
}

// Booked earlier feed counts toward that margin too.
pub spec fn counts_bookings_in_margin(loads: [Load], level: Int, ahead: [Need]) -> Bool {
  if loads.any(load => load.feed is not :withdrawal) {
    leaves_margin_to_bookings(level + pounds_through(loads, :finisher), ahead)
  }
}

// The booked feed is eaten in time as well. Or else these pounds only last until a morning before
// the margin, when such a booking is still to come, and so don't hold it back by as much as a step.
spec fn leaves_margin_to_bookings(pounds: Int, ahead: [Need]) -> Bool {
  first = ahead.find_where(need => need.feed is :withdrawal) else return true
  margin = max(0, first - 1)
  pounds + pounds_booked(ahead, :finisher) <= ahead[..margin].sum(it => it.eats)
    or any i, need in ahead {
      need.has_earlier_feed_booked()
        and pounds < lacking_for(ahead[..min(i, margin)]) + promised_margin
    }
}

// No feed is ordered until there's enough for all the days before its own. That leaves out the days
// of a feed that the log or a booking has already gone past.
pub spec fn has_no_feed_early(loads: [Load], level: Int, ahead: [Need], latest_feed: Feed) -> Bool {
  every feed: Feed {
    every load in loads {
      if not feed.is_before(latest_feed) and feed.is_before(load.feed) {
        level + pounds_through(loads, feed) + head_start(load.feed, ahead)
          >= due_through(ahead, feed)
      }
    }
  }
}

// Withdrawal alone may start early. That's by a day, and by less than a step more, since the feed
// before it is rounded down.
spec fn head_start(feed: Feed, ahead: [Need]) -> Int {
  if feed is not :withdrawal { return 0 }
  first = ahead.find_where(need => need.feed is :withdrawal) else return 0
  promised_margin - 1 + if first > 0 { ahead[first - 1].eats } else { 0 }
}

// The last feed that's booked for these days, or else the last one delivered.
pub spec fn feed_reached(needs: [Need], latest_feed: Feed) -> Feed {
  claim if are_unbooked(needs) { result == latest_feed }

  last = needs.last() else return latest_feed
  last.booked.last()?.feed else feed_reached(needs[..needs.size - 1], latest_feed)
}

// These three count a feed together with those before it.
spec fn pounds_booked(needs: [Need], feed: Feed) -> Int {
  needs.sum(need => pounds_through(need.booked, feed))
}

spec fn pounds_through(loads: [Load], feed: Feed) -> Int {
  loads.sum(load => if feed.is_before(load.feed) { 0 } else { load.pounds })
}

spec fn due_through(needs: [Need], feed: Feed) -> Int {
  needs.sum(need => if feed.is_before(need.feed) { 0 } else { need.eats })
}

pub spec fn are_due_in_order(needs: [Need]) -> Bool {
  every later in 0..needs.size {
    every earlier in 0..later { not needs[later].feed.is_before(needs[earlier].feed) }
  }
}

// There's enough to last until the first open day. From each open day to the next, there's room for
// enough beside the bookings, both in the bins and before the withdrawal margin. Setup refuses a
// smallest load that's more than a truck holds, but a backup could have one.
pub spec fn can_be_fed(
  needs: [Need],
  stock: Int,
  bin_space: Int,
  truck: Int,
  smallest: Int,
) -> Bool {
  smallest <= truck and stock >= lacking_while_closed(needs) and every i, need in needs {
    if need.is_open() { has_room_for_stretch(needs[i..], bin_space, smallest) }
  }
}

spec fn has_room_for_stretch(ahead: [Need], bin_space: Int, smallest: Int) -> Bool {
  require not ahead.is_empty()

  pounds = ahead[0].eats + lacking_while_closed(ahead[1..]) + margin_with(smallest)
  pounds <= space_beside_bookings(ahead, bin_space)
    and pounds <= (space_before_margin(ahead) else pounds)
}

// There's no such limit unless earlier feed is booked, since Withdrawal can be ordered instead.
spec fn space_before_margin(ahead: [Need]) -> Int? {
  if not ahead.any(need => need.has_earlier_feed_booked()) { return none }
  first = try ahead.find_where(need => need.feed is :withdrawal)
  ahead[..max(0, first - 1)].sum(it => it.eats) - pounds_booked(ahead, :finisher)
}

spec fn space_beside_bookings(needs: [Need], bin_space: Int) -> Int {
  claim if bin_space >= 0 { 0 <= result <= bin_space }
  claim if bin_space >= 0 and are_unbooked(needs) { result == bin_space }

  if needs.is_empty() { return bin_space }
  for_tomorrow = space_beside_bookings(needs[1..], bin_space)
  max(0, min(bin_space, for_tomorrow + needs[0].eats) - pounds_in(needs[0].booked))
}

// What has to be there on the first morning for none of these days to run dry, with their bookings.
spec fn lacking_for(needs: [Need]) -> Int {
  claim 0 <= result <= needs.sum(need => need.eats)

  if needs.is_empty() { return 0 }
  max(0, needs[0].eats - pounds_in(needs[0].booked) + lacking_for(needs[1..]))
}

// The same, until a day that's open.
spec fn lacking_while_closed(needs: [Need]) -> Int {
  claim 0 <= result <= lacking_for(needs)

  if needs.is_empty() or needs[0].is_open() { return 0 }
  max(0, needs[0].eats - pounds_in(needs[0].booked) + lacking_while_closed(needs[1..]))
}

// The same, until the first open day after a booking.
spec fn lacking_past_booking(needs: [Need]) -> Int {
  claim lacking_while_closed(needs) <= result <= lacking_for(needs)

  if needs.is_empty() or not needs[0].booked.is_empty() { return lacking_while_closed(needs) }
  needs[0].eats + lacking_past_booking(needs[1..])
}
