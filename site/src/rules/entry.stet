// A day's page or a booking as its form has it, with a field for each feed and with blanks for
// zeros.
import time { Date }
import ./day { Birds, Day, Gallons, Loads }
import ./feed { Feed, Load, Pounds }
import ./setup { Setup }
import ./target { Age, Weight }

pub data Entry {
  dead: Birds? = none,
  culled: Birds? = none,
  removed: Birds? = none,
  water: Gallons? = none,
  sample: Weight? = none,
  bin_reading: Pounds? = none,
  starter: Pounds? = none,
  grower: Pounds? = none,
  finisher: Pounds? = none,
  withdrawal: Pounds? = none,
  note: Text = "",
}

pub fn Entry.of(page: Day?) -> Entry {
  day = page else return Entry {}
  Entry {
    dead: unless_zero(day.dead),
    culled: unless_zero(day.culled),
    removed: unless_zero(day.removed),
    water: day.water,
    sample: day.sample,
    bin_reading: day.bin_reading,
    starter: pounds_of(day.loads, :starter),
    grower: pounds_of(day.loads, :grower),
    finisher: pounds_of(day.loads, :finisher),
    withdrawal: pounds_of(day.loads, :withdrawal),
    note: day.note,
  }
}

fn unless_zero(count: Birds) -> Birds? {
  if count > 0 { count } else { none }
}

pub fn pounds_of(loads: [Load], feed: Feed) -> Pounds? {
  Pounds.of((try loads.first_where(load => load.feed == feed)).pounds)
}

pub fn Entry.day(self) -> Day {
  claim result.gone() == (@dead else 0) + (@culled else 0) + (@removed else 0)
  claim result.lost() == (@dead else 0) + (@culled else 0)
  claim result.water == @water and result.sample == @sample and result.bin_reading == @bin_reading
  claim every feed: Feed {
    typed = match feed {
      :starter => @starter
      :grower => @grower
      :finisher => @finisher
      :withdrawal => @withdrawal
    }

    result.loads.sum(load => if load.feed == feed { load.pounds } else { 0 }) == (typed else 0)
  }

  var loads = List<Load>()
  for (feed, amount) in [
    (Feed.starter, @starter),
    (Feed.grower, @grower),
    (Feed.finisher, @finisher),
    (Feed.withdrawal, @withdrawal),
  ] {
    if amount is some(pounds) and pounds > 0 { loads.push(Load { feed, pounds }) }
  }

  Day {
    dead: @dead else 0,
    culled: @culled else 0,
    removed: @removed else 0,
    water: @water,
    sample: @sample,
    loads,
    bin_reading: @bin_reading,
    note: @note.trim(),
  }
}

pub data BookingEntry {
  date: Date,
  starter: Pounds? = none,
  grower: Pounds? = none,
  finisher: Pounds? = none,
  withdrawal: Pounds? = none,
}

pub fn BookingEntry.of(date: Date, loads: [Load]) -> BookingEntry {
  BookingEntry {
    date,
    starter: pounds_of(loads, :starter),
    grower: pounds_of(loads, :grower),
    finisher: pounds_of(loads, :finisher),
    withdrawal: pounds_of(loads, :withdrawal),
  }
}

pub fn BookingEntry.loads(self) -> Loads {
  page = Entry { starter: @starter, grower: @grower, finisher: @finisher, withdrawal: @withdrawal }
  page.day().loads
}

// A figure that breaks no rule of the log, but can only be a slip of the finger.
pub type Slip = odd_sample | overfull_bins | oversized_load(Feed)

pub fn find_slip(day: Day, setup: Setup, age: Age) -> Slip? {
  target = setup.target.weight_at(age)
  if day.sample is some(sample) and not (target <= 2 * sample.units <= 4 * target) {
    return :odd_sample
  }

  if (day.bin_reading else 0) > setup.bin_space { return :overfull_bins }

  // Two trucks can come in a day, with the birds making room between them.
  :oversized_load((try day.loads.first_where(load => load.pounds > 2 * setup.bin_space)).feed)
}

pub type PickupSlip = in_the_future(age_today: Int) | overfull_bins

pub fn find_pickup_slip(age: Age, leftover: Pounds, setup: Setup, today: Date) -> PickupSlip? {
  age_today = setup.age_on(today)
  if age > age_today { return :in_the_future(age_today) }
  if leftover > setup.bin_space { :overfull_bins } else { none }
}

test "a page that's opened and saved again is unchanged" (entry: Entry) {
  expect Entry.of(entry.day()).day() == entry.day()
}
