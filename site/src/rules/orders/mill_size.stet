// Fits the usual order to the mill's smallest load, with a look ahead at the days that follow.
part of orders

// A cap gives way if the birds need more, and an exact order if it would break a rule.
type Request = at_most(Size) | exactly(Size)

// Makes an order up to a size that the mill will send. It's resized or moved if that feeds the
// birds longer, or keeps it to one truck and out of the headroom.
fn size_for_the_mill(
  usual: Size,
  request: Request?,
  ahead: [Need],
  level: Size,
  supply: Supply,
) -> Size {
  require not ahead.is_empty()
  proved require usual == 0 or ahead[0].is_open()

  claim if supply.smallest_load == 0 { result == usual }
  claim result == 0 or (ahead[0].is_open() and result >= supply.smallest_load)
  claim splits_into_trucks(result, supply.truck, supply.smallest_load)
  claim if supply.smallest_load > 0 and result > 0 {
    level + result <= space_beside_bookings(ahead, supply.bin_space)
      and can_precede_bookings(level + result, ahead, supply.smallest_load)
      and level < lacking_for(ahead)
      and is_just_enough(result, lacking_for(ahead) - level, supply.truck, supply.smallest_load)
  }

  claim if 0 < supply.smallest_load <= supply.truck
      and ahead[0].is_open()
      and has_room_for_stretch(ahead, supply.bin_space, supply.smallest_load) {
    level + result >= ahead[0].eats + lacking_while_closed(ahead[1..])
  }

  smallest = supply.smallest_load
  if smallest == 0 or not ahead[0].is_open() { return usual }
  to_finish = rounded_up(level_to_last(ahead) - level)
  most = min(most_to_order(ahead, level, supply.bin_space, smallest), supply.made_up(to_finish))
  to_next_chance = rounded_up(level_to_next_chance(ahead) - level)
  spec enough = supply.made_up(to_next_chance)
  prove if to_next_chance > 0
      and smallest <= supply.truck
      and has_room_for_stretch(ahead, supply.bin_space, smallest) {
    enough <= most
  }

  sendable = sendable_up_to(most, supply)
  largest = sendable.last() else return 0
  least = min(largest, to_next_chance)
  var sizes: List<Size> = if to_next_chance == 0 { [0] } else { [] }
  sizes += sendable.filter(pounds => pounds >= least)
  if request is some(:exactly(pounds)) and sizes.has(pounds) { return pounds }

  room = room_for_order(ahead, level, supply.bin_space)
  comfortable = max(usual, min(room - headroom_of(supply.bin_space), supply.truck))
  capped = if request is some(:at_most(cap)) { min(usual, cap) } else { usual }
  wanted = if usual == 0 { 0 } else { max(least, capped) }
  reach = lookahead.reaches(
    later_orders(ahead, level, supply),
    smallest / order_step,
    supply.truck / order_step,
    to_finish / order_step,
  )

  // Feeding the birds comes first. Then an order is enlarged, cut or put off, in that order, before
  // it takes the headroom or a second truck.
  sizes.min_by(pounds => {
    fed = reach[min(pounds, to_finish) / order_step]
    (-fed, pounds > comfortable, pounds < wanted, (pounds - wanted).abs())
  }) else panic("the smallest load fits")
}

// From the smallest to the largest.
fn sendable_up_to(most: Size, supply: Supply) -> List<Size> {
  claim every pounds in result {
    0 < pounds <= most
      and pounds % order_step == 0
      and splits_into_trucks(pounds, supply.truck, supply.smallest_load)
  }

  claim every pounds in 1..=most {
    if pounds % order_step == 0 and splits_into_trucks(pounds, supply.truck, supply.smallest_load) {
      result.last() is some(largest) and pounds <= largest
    }
  }

  var sizes = List<Size>()
  for pounds in order_step..=most by order_step {
    if supply.can_send(pounds) { sizes.push(pounds) }
  }

  sizes
}

// One for each open day after the first, as it is when just enough has been ordered to reach it.
fn later_orders(ahead: [Need], level: Size, supply: Supply) -> List<LaterOrder> {
  var later = List<LaterOrder>(), opening = level, ordered: Size = 0
  for i, need in ahead {
    if i > 0 and need.is_open() {
      most = ordered + most_to_order(ahead[i..], opening, supply.bin_space, supply.smallest_load)
      later.push(LaterOrder { least_before: ordered / order_step, most_after: most / order_step })
    }

    left = opening + total_pounds(need.booked) - need.eats
    ordered += rounded_up(-left)
    opening = left + rounded_up(-left)
  }

  later
}
