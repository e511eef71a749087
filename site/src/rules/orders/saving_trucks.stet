// Puts a plan to the search in fewer_trucks.stet, and reads back its answer.
part of orders

// Each day's order in a plan that leaves less than this one, if there is one. The days until the
// bins last run dry stay as they are.
fn better_orders(days: [PlannedDay], supply: Supply) -> List<Size>? {
  start = (days.find_last_where(day => day.runs_dry()) else -1) + 1
  if made_up_load(days[start..]) is none { return none }

  var orders: List<Size> = days.map(day => total_pounds(day.loads))
  steps = try fewer_trucks.search(Problem {
    days: open_days(days[start..], supply),
    smallest: supply.smallest_load / order_step,
    truck: supply.truck / order_step,
    total: orders[start..].sum() / order_step,
    trucks: orders[start..].sum(pounds => supply.trucks_for(pounds)),
  })

  var next = 0
  for i in start..days.size {
    if not days[i].need.is_open() { continue }
    orders[i] = steps[next] * order_step
    next += 1
  }

  orders
}

// The limits that any other way of ordering has to keep, on days that this plan keeps the birds
// fed.
fn open_days(days: [PlannedDay], supply: Supply) -> List<OpenDay> {
  needs = days.map(day => day.need)
  goal = rounded_up(level_to_last(needs) - days[0].opening)
  var open = List<OpenDay>(), ordered: Size = 0, latest_feed = supply.latest_feed
  for i, day in days {
    ahead = needs[i..]

    // Each limit is worked out as if no more had been ordered than it takes to reach this day.
    extra = min(ordered, rounded_down(day.opening))
    (before, level) = (ordered - extra, day.opening - extra)

    // A booking shuts out the earlier feeds, so they keep what this plan has for their days.
    if day.need.booked.last() is some(last) and latest_feed.is_before(last.feed) {
      latest_feed = last.feed
      lacking = due_before(ahead, last.feed) - (day.delivered() - last.pounds) - level
      kept = min(before + rounded_down(lacking), min(ordered, goal))
      if edit open.last() is some(previous) {
        previous.least_after = max(previous.least_after, kept / order_step)
      }
    }

    if not day.need.is_open() { continue }
    until_next_chance = level_to_next_chance(ahead)
    with_spare_day = min(until_next_chance + day.need.eats, level_to_last(ahead))
    room = room_for_order(ahead, level, supply.bin_space)
    most = most_in_its_days(days[i..], level, supply)
    open.push(OpenDay {
      least_after: (before + rounded_up(until_next_chance - level)) / order_step,
      most_after: (before + most) / order_step,
      comfortable: (before + room - headroom_of(supply.bin_space)) / order_step,
      with_spare_day: (before + rounded_up(with_spare_day - level)) / order_step,
      most_trucks: max(1, supply.trucks_for(total_pounds(day.loads))),
    })

    ordered += total_pounds(day.loads)
  }

  open
}

// The most to order on top of `level`, if a booked feed is to go no further past its days than it
// would with no smallest load, or than it does in this plan.
fn most_in_its_days(days: [PlannedDay], level: Size, supply: Supply) -> Size {
  ahead = days.map(day => day.need)
  most = most_to_order(ahead, level, supply.bin_space, supply.smallest_load)
  feed = earliest_booked(ahead)
  last = ahead.find_last_where(need => need.has_booked(feed)) else return most
  if not ahead.any(need => feed.is_before(need.feed)) { return most }
  planned = days[0].opening - level + sizes_of(days[..last]).sum()
  min(most, max(planned, most_to_order(ahead, level, supply.bin_space, 0)))
}
