// The least and the most that an order can be, given the birds, the bins, the bookings and the
// withdrawal margin. Each way of sizing an order works from these.
part of orders

// The least that the bins can open with, if they and the bookings are to feed all these days.
fn level_to_last(needs: [Need]) -> Size {
  claim result == lacking_for(needs)

  first = needs.first() else return 0
  max(0, first.eats - total_pounds(first.booked) + level_to_last(needs[1..]))
}

// The same, but only until the first open day.
fn level_to_open_day(needs: [Need]) -> Size {
  claim result == lacking_while_closed(needs)

  first = needs.first() else return 0
  if first.is_open() { return 0 }
  max(0, first.eats - total_pounds(first.booked) + level_to_open_day(needs[1..]))
}

// The same, but until the first open day that follows a booking.
fn level_past_booking(needs: [Need]) -> Size {
  claim result == lacking_past_booking(needs)

  first = needs.first() else return 0
  if first.booked.is_empty() {
    first.eats + level_past_booking(needs[1..])
  } else {
    level_to_open_day(needs)
  }
}

// What an open day's order has to bring the bins to, for the birds to last until the next open day.
fn level_to_next_chance(ahead: [Need]) -> Int {
  require not ahead.is_empty()

  ahead[0].eats + level_to_open_day(ahead[1..])
}

// The most that fits on top of `level`, and leaves each booking its space.
fn room_for_order(ahead: [Need], level: Size, bin_space: Size) -> Size {
  rounded_down(highest_level(ahead, bin_space) - level)
}

// The most that the bins can open with, and take no space that a booking needs.
fn highest_level(needs: [Need], bin_space: Size) -> Size {
  claim result == space_beside_bookings(needs, bin_space)

  first = needs.first() else return bin_space
  filled = min(bin_space, first.eats + highest_level(needs[1..], bin_space))
  max(0, filled - total_pounds(first.booked))
}

// The top twentieth of the bins is left free, in case the birds eat less than was forecast.
fn headroom_of(bin_space: Size) -> Size { rounded_down(bin_space / 20) }

// No order is larger than this, even to keep the birds fed. Ahead of a booking, it may be over the
// usual order by as much as making that up could add.
fn most_to_order(ahead: [Need], level: Size, bin_space: Size, smallest: SmallestLoad) -> Size {
  require not ahead.is_empty() and ahead[0].is_open()

  claim result == 0 or level + result <= space_beside_bookings(ahead, bin_space)
  claim every pounds in max(1, smallest)..=result {
    if level + pounds < lacking_for(ahead) + margin_with(smallest) {
      can_precede_bookings(level + pounds, ahead, smallest)
    }
  }

  spec short = ahead[0].eats + lacking_while_closed(ahead[1..]) - level
  claim if short > 0 and has_room_for_stretch(ahead, bin_space, smallest) {
    result >= max(short, smallest) and result + order_step >= short + smallest
  }

  room = room_for_order(ahead, level, bin_space)
  most = min(room, limit_of_earlier_feed(ahead, level) else room)
  usual = usual_before_booking(ahead, level, room) else return most
  min(most, usual + max(0, smallest - order_step))
}

// Ahead of a booking, an order leaves `room` for it and counts it toward its feed's days. But it
// may always be enough to last past that booking, or a dribble would have to follow.
fn usual_before_booking(ahead: [Need], level: Size, room: Int) -> Size? {
  if ahead.all(need => need.booked.is_empty()) { return none }
  feed = earliest_booked(ahead)
  lacking = rounded_up(eaten_through(ahead, feed) - booked_through(ahead, feed) - level)
  max(min(room, lacking), rounded_up(level_past_booking(ahead) - level))
}

// While earlier feed is booked, only earlier feed can come before it. The two together have to be
// eaten before the margin, but feed that just lasts until the booking doesn't hold that back.
fn limit_of_earlier_feed(ahead: [Need], level: Size) -> Size? {
  claim (result is none) == (space_before_margin(ahead) is none)
  claim if result is some(limit) and space_before_margin(ahead) is some(space) {
    level + limit > space - order_step
  }

  claim if result is some(limit) {
    limit % order_step == 0
      and every pounds in 1..=limit { can_be_earlier_feed(level + pounds, ahead) }
  }

  last = try ahead.find_last_where(need => need.has_earlier_feed_booked())
  margin = max(0, (try ahead.find_where(need => need.feed is :withdrawal)) - 1)
  space = (try eaten_before_margin(ahead)) - level
  beside_bookings = rounded_down(space - booked_through(ahead, :finisher))
  until_booking = rounded_up(level_to_last(ahead[..min(last, margin)]) - level)
  min(rounded_down(space), max(beside_bookings, until_booking))
}

// No suggestion may go past this feed.
fn earliest_booked(needs: [Need]) -> Feed {
  claim is_not_past_bookings(result, needs)
  claim needs.any(need => need.has_booked(result))
    or (result is :withdrawal and are_unbooked(needs))
  claim every feed: Feed {
    if feed.is_before(result) { pounds_booked(needs, feed) == 0 }
  }

  Feed.all.first_where(feed => needs.any(need => need.has_booked(feed))) else :withdrawal
}

// What the birds should eat of the feeds before this one.
fn due_before(ahead: [Need], feed: Feed) -> Int {
  due = ahead.sum(need => if need.feed.is_before(feed) { need.eats } else { 0 })
  min(due, eaten_before_margin(ahead) else due)
}

// What's eaten until a day before the withdrawal days, if there are any. That day is a margin for
// birds that eat less than was forecast.
fn eaten_before_margin(ahead: [Need]) -> Int? {
  claim (result is none) == every need in ahead { need.feed is not :withdrawal }
  claim if ahead.find_where(need => need.feed is :withdrawal) is some(first) {
    result == ahead[..max(0, first - 1)].sum(it => it.eats)
  }

  claim every i, need in ahead {
    if need.feed is :withdrawal and result is some(eaten) {
      eaten <= ahead[..max(0, i - 1)].sum(it => it.eats)
    }
  }

  claim if result is some(eaten) and are_due_in_order(ahead) {
    eaten + head_start(:withdrawal, ahead) == due_through(ahead, :finisher) + promised_margin - 1
  }

  first = try ahead.find_where(need => need.feed is :withdrawal)
  ahead[..max(0, first - 1)].sum(need => need.eats)
}

fn eaten_through(needs: [Need], feed: Feed) -> Int {
  needs.sum(need => if feed.is_before(need.feed) { 0 } else { need.eats })
}

fn booked_through(needs: [Need], feed: Feed) -> Int {
  claim result == pounds_booked(needs, feed)

  needs.sum(need => {
    need.booked.sum(load => if feed.is_before(load.feed) { 0 } else { load.pounds })
  })
}
