// Finds where the mill's smallest load hurts a plan, so that she can ask for a short load.
part of orders

// The last suggestion, where making it up brings `spare` pounds that the birds won't eat.
pub data MadeUpLoad { age: Age, needed: Int, spare: Int }

pub fn made_up_load(days: [PlannedDay]) -> MadeUpLoad? {
  spec needs = days.map(day => day.need)
  claim if every i, day in days {
    day.loads.is_empty()
      or day.opening + pounds_in(day.loads) < lacking_for(needs[i..]) + promised_margin
  } {
    result is none
  }

  last = try days.find_last_where(day => not day.loads.is_empty())
  needed = level_to_last(days[last..].map(day => day.need)) - days[last].opening
  spare = total_pounds(days[last].loads) - needed
  if spare < order_step { none } else { MadeUpLoad { age: days[last].need.age, needed, spare } }
}

// The last open day before the bins first run dry, if it has room for more than the mill will send.
pub fn day_for_short_load(days: [PlannedDay], supply: Supply) -> Age? {
  claim if supply.smallest_load == 0 { result is none }

  dry = try days.find_where(day => day.runs_dry())
  last = try days[..=dry].find_last_where(day => day.need.is_open())
  ahead = days[last..].map(day => day.need)
  most = most_to_order(ahead, days[last].opening, supply.bin_space, supply.smallest_load)
  if supply.can_send(most) { none } else { days[last].need.age }
}
