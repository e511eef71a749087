// One day's page in the book. It tells how things stood at the end of that day.
import ./feed { Load, Pounds, total_pounds }
import ./target { Weight }

pub type Birds = Int where 0 <= it <= 200_000, "Enter from 0 to 200,000 birds."
pub type Gallons = Int where 0 <= it <= 100_000, "Enter from 0 to 100,000 gallons."

pub data Day {
  dead: Birds = 0,
  culled: Birds = 0,

  // Birds that left alive, as when a house is thinned.
  removed: Birds = 0,
  water: Gallons? = none,
  sample: Weight? = none,
  loads: List<Load> = [],

  // What was in the bins, counting the day's own deliveries.
  bin_reading: Pounds? = none,
  note: Text = "",
}

pub fn Day.lost(self) -> Int { @dead + @culled }

pub fn Day.gone(self) -> Int { @dead + @culled + @removed }

pub fn Day.delivered(self) -> Int { total_pounds(@loads) }
