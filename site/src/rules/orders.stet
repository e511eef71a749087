// Sizes the deliveries that are still to come. It's told what the birds will eat each day and
// what's booked, and knows nothing else about them.
import ./bookings
import ./day { Loads }
import ./feed { Feed, Load, total_pounds }
import ./orders/fewer_trucks { OpenDay, Problem }
import ./orders/lookahead { LaterOrder }
import ./setup { SmallestLoad, Volume }
import ./target { Age }

// What goes in and comes out, and what's promised of it.
part orders/types, orders/promises, proofs/orders

// Each day's order is sized within its limits, and then split by feed.
part orders/lay_out, orders/limits, orders/usual_size, orders/mill_size, orders/split

// A load that's made up can leave feed over. These lessen that, and report what remains.
part orders/sharing, orders/saving_trucks, orders/short_loads

// Lays the days out in up to three passes:
// 1. As if the mill sent any amount. If it can send that plan, nothing more is done.
// 2. With each small load made up. That may leave feed over, so the suggestions before the last one
//    are capped, to give up as much of it as they can.
// 3. If feed is still left over, with the orders that a search finds to leave less, on no more
//    trucks.
//
// So the plan always comes from `lay_out`, whose claims have the rest of its rules.
pub fn plan(needs: [Need], supply: Supply) -> List<PlannedDay> {
  proved require are_booked_in_order(needs, supply.latest_feed)

  claim can_all_be_sent(result, supply.truck, supply.smallest_load)

  // A plan that the mill can send stays just as it is.
  spec with_any_load = lay_out(needs, Supply { ..supply, smallest_load: 0 })
  claim if can_all_be_sent(with_any_load, supply.truck, supply.smallest_load) {
    result == with_any_load
  }

  usual = lay_out(needs, Supply { ..supply, smallest_load: 0 })
  if usual.all(day => supply.can_send(total_pounds(day.loads))) { return usual }

  caps = caps_to_share_spare(needs, supply)
  shared = lay_out(needs, supply, steering: :caps(caps))
  better = better_orders(shared, supply) else return shared
  lay_out(needs, supply, steering: :orders(better))
}
