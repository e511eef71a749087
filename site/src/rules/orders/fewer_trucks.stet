// Searches every way of ordering for one that leaves less at pickup than a plan does. As in
// lookahead.stet, each amount counts the mill's steps, of all the orders so far.
import ./window { Window }

// A day that can be ordered for, and what the total may be once its order is in.
pub data OpenDay {
  // With less, the birds don't last until the next open day, or an earlier feed is cut short.
  least_after: Size,
  most_after: Size,

  // An order past this takes the top of the bins, and a total under this has no spare day.
  comfortable: Int,
  with_spare_day: Size,

  // As many as the plan has, so that a second truck never comes to save another.
  most_trucks: Size,
}

// A way to go on until pickup. The lower is the better, and the first field that differs decides.
data Way {
  goes_short: Bool = false,
  total: Size,
  headroom_taken: Size = 0,
  spare_day_used: Size = 0,
  trucks: Size = 0,
}

Way is Ordered

type Aim = least_left | fewest_trucks
type Rank = (Bool, Size, Way)

// A search for the fewest trucks puts them ahead of everything but feeding the birds.
fn Way.rank(self, aim: Aim) -> Rank {
  (@goes_short, if aim is :fewest_trucks { @trucks } else { 0 }, self)
}

// The plan to beat has `total` and `trucks`.
pub data Problem { days: List<OpenDay>, smallest: Size, truck: Size, total: Size, trucks: Size }

// Each open day's order, if there's a better way.
pub fn search(problem: Problem) -> List<Size>? {
  // If the way that leaves least and keeps most in hand has too many trucks, try for the fewest.
  for aim in [Aim.least_left, :fewest_trucks] {
    (way, orders) = try best_way(problem, aim)
    if way.trucks < problem.trucks { return orders }

    // The top of the bins gives way only to save a truck.
    if way.trucks == problem.trucks and way.headroom_taken == 0 { return orders }
  }

  none
}

fn best_way(problem: Problem, aim: Aim) -> (Way, List<Size>)? {
  days = problem.days

  // Going back from pickup, these are the best ways on from each total.
  var ways = List.filled_by(problem.total, total => Way { total })
  var choices = List<List<Choice>>()
  for i, day in reverse days {
    lowest = lowest_before(days[..i])
    highest = min(problem.total - 1, days[..=i].map(it => it.most_after).max() else day.most_after)
    for total in lowest..=highest {
      ways[total].goes_short = ways[total].goes_short or total < day.least_after
      ways[total].spare_day_used += max(0, day.with_spare_day - total)
    }

    chosen = choices_on(day, ways[..=highest], lowest, problem, aim)
    for above, choice in chosen { ways[lowest + above] = choice.way }
    choices.push(chosen)
  }

  if ways[0].goes_short { return none }
  var orders = List<Size>()
  for i, chosen in choices.reversed() {
    orders.push(chosen[orders.sum() - lowest_before(days[..i])].order)
  }

  (ways[0], orders)
}

fn lowest_before(days: [OpenDay]) -> Size { days.last()?.least_after else 0 }

data Choice { way: Way, order: Size }

// The best order from each total, starting at `lowest`. If nothing else decides, it waits, and then
// fills the truck.
fn choices_on(day: OpenDay, ways: [Way], lowest: Size, problem: Problem, aim: Aim) -> List<Choice> {
  var choices = ways[lowest..].map(way => Choice { way, order: 0 })
  for trucks in 1..=day.most_trucks {
    (least_order, most_order) = (trucks * problem.smallest, trucks * problem.truck)

    // From `first`, this many trucks last until the next chance. Past `last`, one fewer would.
    first = max(lowest, day.least_after - most_order)
    last = if trucks == 1 {
      day.most_after
    } else {
      day.least_after - most_order + problem.truck - 1
    }

    highest = min(last + most_order, min(day.most_after, ways.size - 1))
    var in_reach = Window<(Rank, Size)>(most_order - least_order + 1)
    for total in reverse first + least_order..=highest {
      var way = ways[total]
      way.headroom_taken += max(0, total - day.comfortable)
      way.trucks += trucks

      // Of ways that rank alike, the best is the one that falls least short of the highest total.
      (best, short) = in_reach.slide((way.rank(aim), highest - total))
      before = total - least_order
      if before <= last and best < choices[before - lowest].way.rank(aim) {
        choices[before - lowest] = Choice { way: best.2, order: highest - short - before }
      }
    }
  }

  choices
}
