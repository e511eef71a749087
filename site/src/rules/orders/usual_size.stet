// When to order and how much, if the mill sends any amount.
part of orders

// How much to order on an open day, which is the first of `ahead`, if the mill sends any amount.
fn order_size(ahead: [Need], level: Size, supply: Supply, latest_feed: Feed) -> Size {
  require not ahead.is_empty() and ahead[0].is_open()

  claim result == 0 or level + result <= space_beside_bookings(ahead, supply.bin_space)
  claim result == 0 or level + result < lacking_for(ahead) + order_step
  claim result == 0 or can_precede_bookings(level + result, ahead, 0)
  claim if has_room_for_stretch(ahead, supply.bin_space, 0) {
    level + result >= ahead[0].eats + lacking_while_closed(ahead[1..])
  }

  remaining = level_to_last(ahead)
  until_next_chance = level_to_next_chance(ahead)

  // Waiting leaves room for a fuller truck, but a day's feed is kept spare in case one is late.
  is_low = level < min(until_next_chance + ahead[0].eats, remaining)
  shut_out = shut_out_by_booking(ahead, level, latest_feed)
  if not is_low and shut_out == 0 { return 0 }

  room = room_for_order(ahead, level, supply.bin_space)
  to_finish = rounded_up(remaining - level)
  most = min(min(room, to_finish), limit_of_earlier_feed(ahead, level) else room)

  headroom = headroom_of(supply.bin_space)
  full_load = rounded_down(min(rounded_down(supply.bin_space - level) - headroom, supply.truck))
  usual = min(
    usual_order(full_load, to_finish),
    usual_before_booking(ahead, level, room - headroom) else most,
  )

  // An order takes the headroom, or a second truck, only if the birds would otherwise go hungry.
  pounds = min(most, max(usual, rounded_up(until_next_chance - level)))

  // Less than a day of an earlier feed isn't worth a truck of its own.
  if is_low or min(pounds, shut_out) > ahead[0].eats { pounds } else { 0 }
}

// Fills the truck, unless that would leave only a dribble for the last one to bring.
fn usual_order(full_load: Size, to_finish: Size) -> Size {
  dribble = rounded_down(full_load / 4)
  if full_load < to_finish < full_load + dribble { to_finish - dribble } else { full_load }
}

// What the earlier feeds lack, if a later one is booked to come before the next open day.
fn shut_out_by_booking(ahead: [Need], level: Size, latest_feed: Feed) -> Int {
  require not ahead.is_empty()

  next = ahead[1..].find_where(need => need.is_open() or not need.booked.is_empty()) else return 0
  feed = ahead[1 + next].booked.first()?.feed else return 0
  if not latest_feed.is_before(feed) { return 0 }
  max(0, due_before(ahead, feed) - level)
}
