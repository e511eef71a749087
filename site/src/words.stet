// How the page writes its figures.
import locale
import time { Date }
import ./rules/feed { Load }
import ./rules/flock { Flock }

pub fn pounds(amount: Int) -> Text { "{amount.with_commas()} lb" }

pub fn gallons(amount: Int) -> Text { "{amount.with_commas()} gal" }

pub fn birds(count: Int) -> Text {
  "{count.with_commas()} {if count == 1 { "bird" } else { "birds" }}"
}

pub fn weight(hundredths: Int) -> Text { "{fixed(hundredths, 2)} lb" }

pub fn loads(delivery: [Load]) -> Text {
  delivery.map(load => "{pounds(load.pounds)} {load.feed.label}").join(" + ")
}

pub fn stage(flock: Flock, today: Date) -> Text {
  age = flock.setup.age_on(today)
  pickup_age = flock.setup.pickup_age
  if flock.pickup is not none { return "picked up on day {pickup_age}" }
  if age < 0 { return "due in {(-age).with_noun("day", "days")}" }
  if age > pickup_age { "past its pickup" } else { "day {age} of {pickup_age}" }
}

// What became of the rest, when `counted` birds are in the house or were picked up.
pub fn losses(flock: Flock, counted: Int) -> Text {
  lost = flock.lost_by(flock.setup.pickup_age)
  removed = flock.setup.placed - counted - lost
  text = "{lost.with_commas()} lost ({ratio(100 * lost, flock.setup.placed)}%)"
  if removed > 0 { "{text}, {removed.with_commas()} removed" } else { text }
}

// One number divided by another, to two places.
pub fn ratio(part: Int, whole: Int) -> Text { fixed((part * 100 + whole / 2) / whole, 2) }

// Writes a count of tenths or hundredths as a decimal.
pub fn fixed(units: Int, places: Int) -> Text {
  if places == 0 { return units.with_commas() }
  scale = Int(10).pow(places)
  sign = if units < 0 { "−" } else { "" }
  "{sign}{(units.abs() / scale).with_commas()}.{(units.abs() % scale).zero_pad(places)}"
}

// `bend` is in thousandths of the target.
pub fn against_target(bend: Int) -> Text {
  if bend == 1000 { return "On target" }
  "{fixed((bend - 1000).abs(), 1)}% {if bend > 1000 { "over" } else { "under" }} target"
}

pub fn day(date: Date) -> Text {
  "{locale.date(date, :short_weekday)}, {locale.date(date, :month_and_day)}"
}

// As `day`, but for the days that have a name of their own.
pub fn near_day(date: Date, today: Date) -> Text {
  match date.day_number() - today.day_number() {
    -1 => "Yesterday"
    0 => "Today"
    1 => "Tomorrow"
    else => day(date)
  }
}

expect fixed(123_405, 2) == "1,234.05" and fixed(-7, 1) == "−0.7"
expect against_target(965) == "3.5% under target" and birds(1) == "1 bird"
