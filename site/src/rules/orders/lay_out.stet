// Goes through the days in turn, and sizes each one's order. Every plan is made here, so this is
// where the promises are proved.
part of orders

// How one of `plan`'s passes steers the layout. It only picks among the orders that keep the rules,
// so no promise depends on it. Caps go by suggestion, since capping one can move the later ones to
// other days.
type Steering = unsteered | caps(by_suggestion: [Size]) | orders(by_day: [Size])

// What's asked of the day that follows these.
fn Steering.request_after(self, days: [PlannedDay]) -> Request? {
  match self {
    :unsteered => none
    :caps(caps) => :at_most(try caps.get(days.count(day => not day.loads.is_empty())))
    :orders(orders) => :exactly(try orders.get(days.size))
  }
}

fn lay_out(needs: [Need], supply: Supply, steering: Steering = :unsteered) -> List<PlannedDay> {
  proved require are_booked_in_order(needs, supply.latest_feed)

  claim result.map(day => day.need) == needs
  claim levels_follow(result, supply.stock)
  claim fits_the_bins(result, supply.bin_space)
  claim crowds_no_booking(result, needs, supply.stock, supply.bin_space)
  claim keeps_feed_order(result, supply.latest_feed)
  claim every i, day in result { fits_between_bookings(day.loads, needs[..i], needs[i..]) }
  claim every day in result { day.need.is_open() or day.loads.is_empty() }
  claim can_all_be_sent(result, supply.truck, supply.smallest_load)
  claim every i, day in result {
    is_needed(day.loads, day.opening, needs[i..], supply.truck, supply.smallest_load)
  }

  claim every i, day in result {
    has_no_feed_late(day.loads, day.opening, needs[i..], supply.smallest_load)
  }

  claim every i, day in result { keeps_withdrawal_clear(day.loads, day.opening, needs[i..]) }
  claim every i, day in result {
    counts_bookings_in_margin(day.loads, day.opening, needs[i..])
  }

  claim if are_due_in_order(needs) {
    every i, day in result {
      has_no_feed_early(
        day.loads,
        day.opening,
        needs[i..],
        feed_reached(needs[..i], supply.latest_feed),
      )
    }
  }

  // These are the two harms: birds that go hungry, and feed that's paid for and never eaten.
  claim if can_be_fed(needs, supply.stock, supply.bin_space, supply.truck, supply.smallest_load) {
    every day in result { not day.runs_dry() }
  }

  claim if result.any(day => not day.loads.is_empty()) {
    result[result.size - 1].closing() < level_unaided(needs, 0) + margin_with(supply.smallest_load)
  }

  var days = List<PlannedDay>(), level = supply.stock, latest_feed = supply.latest_feed
  for i, need in needs {
    invariant keeps_feed_order(days, supply.latest_feed)
    invariant Int(supply.latest_feed) <= Int(latest_feed)
    invariant every load in days.flat_map(day => day.loads) { Int(load.feed) <= Int(latest_feed) }
    invariant is_past_bookings(latest_feed, needs[..i])
      and is_not_past_bookings(latest_feed, needs[i..])
    invariant every j, day in days { fits_between_bookings(day.loads, needs[..j], needs[j..]) }

    invariant can_all_be_sent(days, supply.truck, supply.smallest_load)
    invariant every j, day in days {
      is_needed(day.loads, day.opening, needs[j..], supply.truck, supply.smallest_load)
    }

    invariant crowds_no_booking(days, needs, supply.stock, supply.bin_space)
    invariant level >= level_unaided(needs[..i], supply.stock)
    invariant level == level_unaided(needs[..i], supply.stock)
      or level <= space_beside_bookings(needs[i..], supply.bin_space)

    invariant if can_be_fed(
      needs, supply.stock, supply.bin_space, supply.truck, supply.smallest_load,
    ) {
      level >= lacking_while_closed(needs[i..]) and every day in days { not day.runs_dry() }
    }

    invariant if days.any(day => not day.loads.is_empty()) {
      level
        < max(lacking_for(needs[i..]), level_unaided(needs[..i], 0))
          + margin_with(supply.smallest_load)
    }

    invariant every j, day in days {
      has_no_feed_late(day.loads, day.opening, needs[j..], supply.smallest_load)
    }

    invariant every j, day in days { keeps_withdrawal_clear(day.loads, day.opening, needs[j..]) }
    invariant every j, day in days {
      counts_bookings_in_margin(day.loads, day.opening, needs[j..])
    }

    invariant if are_due_in_order(needs) {
      every j, day in days {
        has_no_feed_early(
          day.loads,
          day.opening,
          needs[j..],
          feed_reached(needs[..j], supply.latest_feed),
        )
      }
    }

    // The plan goes past a feed only once the bins have enough for its days.
    invariant if are_due_in_order(needs) {
      has_enough_before(
        latest_feed,
        feed_reached(needs[..i], supply.latest_feed),
        level,
        needs[i..],
      )
    }

    usual = if need.is_open() { order_size(needs[i..], level, supply, latest_feed) } else { 0 }
    pounds = size_for_the_mill(usual, steering.request_after(days), needs[i..], level, supply)
    loads = split_by_feed(pounds, needs[i..], level, latest_feed, supply.smallest_load)
    if loads.last() is some(last) { latest_feed = last.feed }
    if need.booked.last() is some(last) { latest_feed = last.feed }
    spec reached = feed_reached(needs[..i], supply.latest_feed)
    prove if are_due_in_order(needs) and need.booked.is_empty() {
      has_enough_before(latest_feed, reached, level + pounds, needs[i..])
    }

    proof enough_lasts_a_day(latest_feed, reached, level + pounds, needs[i..])
    day = PlannedDay { need, opening: level, loads }
    level = day.closing()
    days.push(day)
  }

  days
}
