// What the planner is told, and what it answers.
part of orders

// The mill fills orders in steps of a quarter ton.
pub const order_step = 500

fn rounded_down(pounds: Int) -> Size { max(0, pounds) / order_step * order_step }

fn rounded_up(pounds: Int) -> Size { max(0, pounds).ceil_div(order_step) * order_step }

// One day that's still to be fed. `feed` is the one that the program calls for.
pub data Need {
  age: Age,
  eats: Size,
  feed: Feed,
  is_mill_day: Bool,
  is_inside_notice: Bool = false,
  booked: Loads = [],
}

// A delivery can be suggested for this day.
pub fn Need.is_open(self) -> Bool {
  claim result != (not @is_mill_day or @is_inside_notice or @booked.size > 0)

  @is_mill_day and not @is_inside_notice and @booked.is_empty()
}

pub fn Need.has_booked(self, feed: Feed) -> Bool { @booked.any(load => load.feed == feed) }

pub fn Need.has_earlier_feed_booked(self) -> Bool {
  claim result == (@has_booked(:starter) or @has_booked(:grower) or @has_booked(:finisher))

  @booked.any(load => load.feed is not :withdrawal)
}

// `stock` is what's in the bins on the first morning, and `latest_feed` is the last one delivered.
pub data Supply {
  bin_space: Size,
  truck: Volume,
  smallest_load: SmallestLoad = 0,
  stock: Size,
  latest_feed: Feed,
}

fn Supply.trucks_for(self, pounds: Size) -> Size { pounds.ceil_div(@truck) }

// Each of a delivery's trucks has to carry the smallest load.
fn Supply.made_up(self, pounds: Size) -> Size {
  claim if @smallest_load <= @truck and pounds % order_step == 0 {
    splits_into_trucks(result, @truck, @smallest_load)
      and result % order_step == 0
      and pounds <= result <= pounds + max(0, @smallest_load - order_step)
  }

  // It's the least that the mill will send.
  claim every less in pounds..result { not splits_into_trucks(less, @truck, @smallest_load) }
  claim result == pounds or result == trucks_needed(pounds, @truck) * @smallest_load

  max(pounds, @trucks_for(pounds) * @smallest_load)
}

fn Supply.can_send(self, pounds: Size) -> Bool {
  claim result == splits_into_trucks(pounds, @truck, @smallest_load)

  @made_up(pounds) == pounds
}

// A delivery is taken to come in the morning, before the birds have made any room for it. `loads`
// has only what's suggested.
pub data PlannedDay { need: Need, opening: Size, loads: List<Load> }

pub fn PlannedDay.is_booked(self) -> Bool { not @need.booked.is_empty() }

pub fn PlannedDay.arriving(self) -> List<Load> { @need.booked + @loads }

pub fn PlannedDay.delivered(self) -> Int { total_pounds(@need.booked) + total_pounds(@loads) }

pub fn PlannedDay.closing(self) -> Int {
  claim result == max(0, @opening + pounds_in(@need.booked) + pounds_in(@loads) - @need.eats)

  max(0, @opening + @delivered() - @need.eats)
}

pub fn PlannedDay.runs_dry(self) -> Bool {
  // The birds got less than they needed.
  claim result == (@opening + pounds_in(@need.booked) + pounds_in(@loads) - @closing() < @need.eats)

  @opening + @delivered() < @need.eats
}
