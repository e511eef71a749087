// Has the earlier suggestions give up what the last one is made up by.
part of orders

// Caps the suggestions before a made-up load, latest first, so that they give up its spare pounds.
fn caps_to_share_spare(needs: [Need], supply: Supply) -> List<Size> {
  proved require are_booked_in_order(needs, supply.latest_feed)

  var days = lay_out(needs, supply), giver = needs.size - 1
  var caps = caps_of(days, supply), best = List<Size>()

  // Later suggestions have been capped by this much already, to no avail so far.
  var offered = 0
  while giver >= 0 {
    spare = rounded_down(made_up_load(days)?.spare else break)
    pounds = total_pounds(days[giver].loads)
    cap = max(pounds - (spare - offered), max(supply.smallest_load, pounds_to_keep(days[giver..])))
    is_last = days[giver + 1..].all(day => day.loads.is_empty())
    if cap < pounds and not is_last {
      caps[sizes_of(days[..giver]).size] = cap
      offered += pounds - cap
      tried = lay_out(needs, supply, steering: :caps(caps))
      if tried[tried.size - 1].closing() < days[days.size - 1].closing() {
        (days, best, caps, offered) = (tried, caps, caps_of(tried, supply), 0)
        giver = needs.size - 1
        continue
      }
    }

    // A cap that didn't help is kept, since with an earlier one it may make room for a load sooner.
    giver -= 1
  }

  best
}

// The made-up load may be several trucks, and none of them should grow if they come apart.
fn caps_of(days: [PlannedDay], supply: Supply) -> List<Size> {
  var caps = sizes_of(days)
  if edit caps.last() is some(last) { last = supply.smallest_load }
  caps
}

fn sizes_of(days: [PlannedDay]) -> List<Size> {
  days.filter(day => not day.loads.is_empty()).map(day => total_pounds(day.loads))
}

// The first day's feed that the last suggestion couldn't replace, as a later feed is booked first.
fn pounds_to_keep(days: [PlannedDay]) -> Int {
  last = days.find_last_where(day => not day.loads.is_empty()) else return 0
  booked = days[..last].flat_map(day => day.need.booked).last() else return 0
  total_pounds(days[0].loads.filter(load => load.feed.is_before(booked.feed)))
}
