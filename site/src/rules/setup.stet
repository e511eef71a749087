// What's known about a flock before its first day is logged.
import time { Date }
import ./feed { Feed, Pounds }
import ./target { Age, Target, max_age }

pub type Name = Text
  where not it.is_blank() and it.char_count() <= 40, "Enter a name of up to 40 letters."

pub type FlockSize = Int where 1 <= it <= 200_000, "Enter from 1 to 200,000 birds."
pub type PickupAge = Int where 1 <= it <= max_age, "Enter an age from 1 to 70 days."
pub type Volume = Int where 1000 <= it <= 1_000_000, "Enter from 1,000 to 1,000,000 lb."
pub type Notice = Int where 0 <= it <= 7, "Enter from 0 to 7 days."

pub type SmallestLoad = Int
  where 0 <= it <= 1_000_000 and it % 500 == 0,
    "Enter a multiple of 500 lb, from 0 up to what a truck holds."

pub type PlacementDate = Date where 1900 <= it.year <= 2200, "Enter a date from 1900 to 2200."

pub table Weekday | label: Str {
  monday          | "Mon"
  tuesday         | "Tue"
  wednesday       | "Wed"
  thursday        | "Thu"
  friday          | "Fri"
  saturday        | "Sat"
  sunday          | "Sun"
}

pub type MillDays = List<Weekday> where not it.is_empty(), "Tick at least one day."

pub data Setup {
  name: Name,
  placed_on: PlacementDate,
  placed: FlockSize,
  pickup_age: PickupAge,

  // All of the house's bins together.
  bin_space: Volume,
  opening_feed: Pounds,
  truck: Volume,
  mill_days: MillDays,

  // The calendar days that the mill wants between an order and its delivery.
  notice: Notice = 0,

  // The mill won't send a truck for less than this, of all its feeds together.
  smallest_load: SmallestLoad = 0,

  grower_from: Age,
  finisher_from: Age,

  // Withdrawal feed is counted back from pickup, so that it moves when pickup does.
  withdrawal_days: Age,
  target: Target,
}

// A house of the usual size, for the first flock's form to start from.
pub fn Setup.typical(name: Name, placed_on: PlacementDate) -> Setup {
  Setup {
    name,
    placed_on,
    placed: 24_000,
    pickup_age: 49,
    bin_space: 60_000,
    opening_feed: 0,
    truck: 48_000,
    mill_days: [:monday, :tuesday, :wednesday, :thursday, :friday, :saturday],
    grower_from: 15,
    finisher_from: 29,
    withdrawal_days: 7,
    target: Target.typical(),
  }
}

pub fn Setup.date_at(self, age: Age) -> Date { Date.from_day_number(@placed_on.day_number() + age) }

// This is negative before the chicks come, and goes on rising after they've left.
pub fn Setup.age_on(self, date: Date) -> Int { date.day_number() - @placed_on.day_number() }

pub fn Setup.is_mill_day(self, age: Age) -> Bool {
  @mill_days.has(Weekday.all[@date_at(age).weekday() - 1])
}

pub fn Setup.last_day_to_order(self, age: Age) -> Date {
  Date.from_day_number(@placed_on.day_number() + age - @notice)
}

// The feed that the company's program calls for at an age.
pub fn Setup.feed_at(self, age: Age) -> Feed {
  spec is_near_pickup = @pickup_age - age <= @withdrawal_days
  claim (result is :withdrawal) == is_near_pickup
  claim (result is :finisher) == (@finisher_from <= age and not is_near_pickup)
  claim (result is :grower) == (@grower_from <= age < @finisher_from and not is_near_pickup)

  if age >= @pickup_age - @withdrawal_days { return :withdrawal }
  if age >= @finisher_from { return :finisher }
  if age >= @grower_from { :grower } else { :starter }
}

// The days before pickup on which a feed is due.
pub fn Setup.ages_on(self, feed: Feed) -> List<Int> {
  List.filled_by(@pickup_age, age => age).filter(age => @feed_at(age) == feed)
}

// Whatever days are entered, the program never goes back to an earlier feed.
pub proof fn program_is_in_order(setup: Setup, earlier: Age, later: Age) {
  claim if earlier <= later { not setup.feed_at(later).is_before(setup.feed_at(earlier)) }
}

// Figures that are each in range, but can't be right together, or with a flock's past.
pub type Conflict =
  | overfull_at_placement
  | smallest_load_over_truck
  | finisher_before_grower
  | weight_falls(week: Int)
  | log_in_the_future(last_age: Age)
  | pickup_in_the_future

pub fn Setup.find_conflict(self) -> Conflict? {
  claim if result is none { @smallest_load <= @truck }

  if @opening_feed > @bin_space { return :overfull_at_placement }
  if @smallest_load > @truck { return :smallest_load_over_truck }
  if @finisher_from < @grower_from { return :finisher_before_grower }
  for week in 1..@target.weeks.size {
    if @target.weeks[week].weight < @target.weeks[week - 1].weight { return :weight_falls(week) }
  }

  none
}

// The next flock in the same house has the same bins and program, and the next number.
pub fn Setup.for_next_flock(self, placed_on: PlacementDate) -> Setup {
  Setup { ..self, name: next_name(@name), placed_on, opening_feed: 0 }
}

fn next_name(name: Name) -> Name {
  (words, some(last_word)) = name.cut_last(' ') else return name
  number = last_word.parse_digits(10) else return name
  Name.of("{words} {number.checked_add(1) else return name}") else name
}
