// Shares an order's pounds among the feeds.
part of orders

// What's in the bins is eaten first. So each feed gets what's still lacking up to its last day, and
// a feed that has been passed gets nothing. The last that's in order with the bookings gets the
// rest.
fn split_by_feed(
  pounds: Size,
  ahead: [Need],
  level: Size,
  latest_feed: Feed,
  smallest: Size,
) -> List<Load> {
  proved require is_not_past_bookings(latest_feed, ahead)
  proved require pounds == 0 or can_precede_bookings(level + pounds, ahead, smallest)

  claim pounds_in(result) == pounds and result.is_empty() == (pounds == 0)
  claim is_in_order(result, latest_feed)
  claim if are_due_in_order(ahead) { has_no_feed_early(result, level, ahead, latest_feed) }
  claim keeps_withdrawal_clear(result, level, ahead)
  claim counts_bookings_in_margin(result, level, ahead)
  claim has_no_feed_late(result, level, ahead, smallest)
  claim every load in result { is_not_past_bookings(load.feed, ahead) }

  if pounds == 0 { return [] }
  (booked, due) = (earliest_booked(ahead), last_feed_due(ahead, latest_feed))
  last_feed = if due.is_before(booked) { due } else { booked }
  prove if due.is_before(booked) {
    due_through(ahead, due) == ahead.sum(need => need.eats)
      and due_through(ahead, booked) == ahead.sum(need => need.eats)
      and pounds_booked(ahead, due) == 0
      and pounds_booked(ahead, booked) >= 0
  }

  // The other feeds are rounded up, but never into the day before the withdrawal days.
  most = if last_feed is :withdrawal and eaten_before_margin(ahead) is some(eaten) {
    min(pounds, rounded_down(eaten - level))
  } else {
    pounds
  }

  var loads = earlier_loads(most, ahead, level, latest_feed, last_feed)
  prove pounds_through(loads, :finisher) == pounds_in(loads)
  rest = pounds - total_pounds(loads)
  if rest > 0 { loads.push(Load { feed: last_feed, pounds: rest }) }
  loads
}

// Shares up to `most` pounds among the feeds from `first_feed` until the one before `last_feed`.
fn earlier_loads(
  most: Size,
  ahead: [Need],
  level: Size,
  first_feed: Feed,
  last_feed: Feed,
) -> List<Load> {
  claim pounds_in(result) <= most and is_in_order(result, first_feed)
  claim every load in result {
    load.feed.is_before(last_feed)
      and level + pounds_through(result, load.feed) < due_through(ahead, load.feed) + order_step
  }

  claim every feed: Feed {
    if not feed.is_before(first_feed) and feed.is_before(last_feed) {
      level + pounds_through(result, feed) >= due_through(ahead, feed)
        or (pounds_through(result, feed) == most
          and every load in result { not feed.is_before(load.feed) })
    }
  }

  var loads = List<Load>(), given: Size = 0
  for feed in [Feed.starter, :grower, :finisher] {
    if feed.is_before(first_feed) or not feed.is_before(last_feed) { continue }
    share = min(most - given, rounded_up(eaten_through(ahead, feed) - level - given))
    if share > 0 { loads.push(Load { feed, pounds: share }) }
    given += share
  }

  loads
}

// A load that's made up never goes on to a feed that the program doesn't have.
fn last_feed_due(needs: [Need], latest_feed: Feed) -> Feed {
  claim not result.is_before(latest_feed)
    and every need in needs { not result.is_before(need.feed) }
  claim result == latest_feed or needs.any(need => need.feed == result)

  var last = latest_feed
  for need in needs {
    if last.is_before(need.feed) { last = need.feed }
  }

  last
}
