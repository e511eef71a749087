// How each measure that flocks are compared by is named and written, and the flocks' colors.
import ../parts/plot { Unit }
import ../rules/book
import ../rules/comparison { Measure }

// This flock's color, and then one for each that it can be compared with.
pub const tones: List<Literal> = [
  "tone-flock", "tone-1", "tone-2", "tone-3", "tone-4", "tone-5", "tone-6",
]

expect tones.size == book.most_compared + 1

pub table label(measure: Measure) -> Str {
  :weight => "Weight"
  :losses => "Losses"
  :water  => "Water"
  :feed   => "Feed eaten"
}

pub table meaning(measure: Measure) -> Str {
  :weight => "Pounds per bird, on each flock's own curve."
  :losses => "Dead and culled so far, as a percentage of the birds placed."
  :water  => "Gallons that day for each 1,000 birds."
  :feed   => "Pounds so far for each bird placed."
}

pub table unit(measure: Measure) -> Unit {
  :weight or :feed => Unit { places: 2, suffix: " lb" }
  :losses          => Unit { places: 2, suffix: "%" }
  :water           => Unit { places: 1, suffix: " gal" }
}

pub fn show(measure: Measure, figure: Int?) -> Text { unit(measure).show(figure else return "–") }

pub fn show_difference(measure: Measure, difference: Int?) -> Text {
  gap = difference else return "Nothing to compare"
  if gap == 0 { return "The same as their average" }

  // A gap between two percentages is in points.
  gap_unit = if measure is :losses { Unit { places: 2, suffix: " points" } } else { unit(measure) }
  "{gap_unit.show(gap.abs())} {if gap > 0 { "above" } else { "below" }} their average"
}
