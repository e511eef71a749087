// What the planner's steps tell one another, so that `lay_out` can be proved to keep its promises.
part of orders

// What `split_by_feed` needs to know of an order, which brings the bins to `pounds`.
spec fn can_precede_bookings(pounds: Int, ahead: [Need], smallest: Int) -> Bool {
  feed = earliest_booked(ahead)
  stays_in_its_days(feed, pounds, ahead, margin_with(smallest))
    and (feed is :withdrawal or can_be_earlier_feed(pounds, ahead))
}

spec fn can_be_earlier_feed(pounds: Int, ahead: [Need]) -> Bool {
  leaves_margin_to_bookings(pounds, ahead) and every i, need in ahead {
    if need.feed is :withdrawal { pounds <= ahead[..max(0, i - 1)].sum(it => it.eats) }
  }
}

spec fn has_enough_before(latest_feed: Feed, reached: Feed, level: Int, ahead: [Need]) -> Bool {
  every feed: Feed {
    if Int(reached) <= Int(feed) < Int(latest_feed) {
      level + head_start(latest_feed, ahead) >= due_through(ahead, feed)
    }
  }
}

proof fn enough_lasts_a_day(latest_feed: Feed, reached: Feed, level: Int, ahead: [Need]) {
  require not ahead.is_empty()

  claim if are_due_in_order(ahead) and has_enough_before(latest_feed, reached, level, ahead) {
    has_enough_before(latest_feed, reached, max(0, level - ahead[0].eats), ahead[1..])
  }
}
