// One day's page in the book. It tells how things stood at the end of that day.
import ./feed { Load, Pounds, total_pounds }
import ./target { Weight }

pub type Birds = Int where 0 <= it <= 200_000, "Enter from 0 to 200,000 birds."
pub type Gallons = Int where 0 <= it <= 100_000, "Enter from 0 to 100,000 gallons."

// A day's deliveries have each feed once at most, in the order that they're fed.
pub type Loads = List<Load>
  where it.all(load => load.pounds <= 1_000_000)
    and every i in 1..it.size { it[i - 1].feed.is_before(it[i].feed) }

pub data Day {
  dead: Birds = 0,
  culled: Birds = 0,

  // Birds that left alive, as when a house is thinned.
  removed: Birds = 0,
  water: Gallons? = none,
  sample: Weight? = none,
  loads: Loads = [],

  // What was in the bins, counting the day's own deliveries.
  bin_reading: Pounds? = none,
  note: Text = "",
}

pub fn Day.lost(self) -> Int { @dead + @culled }

pub fn Day.gone(self) -> Int { @dead + @culled + @removed }

pub fn Day.delivered(self) -> Int {
  claim never panics
  claim result == @loads.sum(load => load.pounds) and 0 <= result <= 4_000_000

  // Each of the four feeds comes once at most.
  prove @loads.size <= 4
  total_pounds(@loads)
}

pub spec fn came_on(day: Day?) -> Int {
  claim result == (day?.delivered() else 0) and 0 <= result <= 4_000_000

  if day is some(page) { page.loads.sum(load => load.pounds) } else { 0 }
}
