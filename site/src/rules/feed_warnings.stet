// Decides when to warn of too little feed or too much, and what each warning puts it down to.
import ./appetite { Disagreement }
import ./feed { Load }
import ./flock { Flock }
import ./orders { MadeUpLoad, order_step }
import ./outlook { Outlook, Overflow }
import ./target { Age }

pub data FeedWarnings {
  shortage: Shortage?,
  disagreement: Disagreement?,
  overfull_day: Int? = none,
  overflows: List<Overflow> = [],
  medicated: MedicatedFeed? = none,
  leftover: Leftover? = none,
}

pub fn FeedWarnings.of(flock: Flock, outlook: Outlook, age_today: Int) -> FeedWarnings {
  (shortage, disagreement) = (shortage_of(flock, outlook, age_today), disagreement_of(flock))

  // An overfull log has a slip in it, such as a load that's logged twice. The last three warnings
  // are all reckoned from the level that it gives, so they'd tell her to act on feed that may not
  // be there. That goes for medicated feed too, though it means that a real risk waits until the
  // log is corrected.
  if outlook.overfull_day(flock) is some(overfull_day) {
    return FeedWarnings { shortage, disagreement, overfull_day }
  }

  FeedWarnings {
    shortage,
    disagreement,
    overflows: outlook.overflows(flock.setup.bin_space),
    medicated: medicated_feed_of(flock, outlook),
    leftover: leftover_of(outlook),
  }
}

// She's told to call the mill now if the day is inside its notice, whatever the cause.
pub type Shortage = empty_now | runs_dry(age: Age, is_inside_notice: Bool, cause: DryCause)

// `last_chance` is the day to ask for a short load, which may have a suggestion already.
pub type DryCause =
  | too_little_starter
  | smallest_load(last_chance: Age, has_suggestion: Bool)
  | notice
  | bookings
  | mill_days

fn shortage_of(flock: Flock, outlook: Outlook, age_today: Int) -> Shortage? {
  if outlook.has_run_out(flock) { return :empty_now }
  age = try outlook.first_dry_day()
  :runs_dry(age, outlook.runs_dry_inside_notice(), dry_cause(flock, outlook, age_today))
}

// The first cause that applies is the one to name.
fn dry_cause(flock: Flock, outlook: Outlook, age_today: Int) -> DryCause {
  if age_today < 0 and outlook.runs_dry_before_mill_day() { return :too_little_starter }
  if outlook.day_for_short_load(flock) is some(last_chance) {
    return :smallest_load(last_chance, not outlook.loads_on(last_chance).is_empty())
  }

  if outlook.runs_dry_inside_notice() { return :notice }
  if outlook.last_booking() is none { :mill_days } else { :bookings }
}

fn disagreement_of(flock: Flock) -> Disagreement? {
  if flock.pickup is not none { return none }
  appetite.disagreement_by(flock, flock.setup.pickup_age)
}

// Earlier feed that will run into the withdrawal days, and the last booking of such feed, if any.
pub data MedicatedFeed { pounds: Int, booking: Age? }

fn medicated_feed_of(flock: Flock, outlook: Outlook) -> MedicatedFeed? {
  pounds = outlook.late_for_withdrawal(flock)
  if pounds <= 0 { return none }
  MedicatedFeed { pounds, booking: outlook.last_booking_of_earlier_feed() }
}

pub data Leftover { pounds: Int, cause: LeftoverCause }

// A made-up load may add to what a booking leaves.
pub type LeftoverCause =
  | smallest_load(MadeUpLoad)
  | booking(age: Age, made_up: MadeUpLoad?)
  | already_in_bins

// Less than a step is just the rounding of an order.
fn leftover_of(outlook: Outlook) -> Leftover? {
  pounds = outlook.leftover()
  if outlook.feeding_day is none or pounds < order_step { return none }
  Leftover { pounds, cause: leftover_cause(outlook) }
}

// The smallest load alone is to blame if a short load would end the warning.
fn leftover_cause(outlook: Outlook) -> LeftoverCause {
  made_up = orders.made_up_load(outlook.plan)
  if made_up is some(load) and outlook.leftover() - load.spare < order_step {
    return :smallest_load(load)
  }

  if outlook.last_booking() is some(age) { :booking(age, made_up) } else { :already_in_bins }
}

// The suggestion whose last day to order is today. With no notice, there's no such day.
pub fn order_due_today(flock: Flock, outlook: Outlook, age_today: Int) -> List<Load> {
  if flock.setup.notice == 0 { [] } else { outlook.loads_on(age_today + flock.setup.notice) }
}
