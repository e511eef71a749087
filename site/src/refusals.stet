// Says why a change was refused, and what to do about it.
import calls { CallError }
import ./rules/bookings { Obstacle }
import ./rules/entry { PickupSlip, Slip }
import ./rules/flock { Flock, Refusal }
import ./rules/setup { Conflict }
import ./rules/target { Age }
import ./words

pub fn explain(refusal: Refusal) -> CallError {
  calls.invalid(match refusal {
    :too_many_birds(most) =>
      "That's more birds than the flock has. There are {most.with_commas()} at most for this day."
    :feed_out_of_order(age) =>
      "That feed is out of order with the delivery on day {age}. {feed_order}"
    :after_pickup => "That day is after the pickup."
    :too_few_placed(gone) =>
      "The log already has {words.birds(gone)} lost or removed, so at least that many were placed."
    :pickup_too_early(age) => "The log runs to day {age}, so the pickup can't be before that."
    :no_feed => "Enter the pounds of at least one feed."
    :day_is_booked => "That day already has a booking. Change or cancel that one first."
    :would_not_count(obstacle) => why_not(obstacle)
    :no_such_booking => "That booking has been moved, canceled or logged meanwhile."
  })
}

const feed_order = "Feeds go Starter, Grower, Finisher, Withdrawal."

// Why a booking is refused, or is set aside.
pub fn why_not(obstacle: Obstacle) -> Text {
  match obstacle {
    :filled => "That day already has a delivery."
    :before_placement => "That day is before the chicks come."
    :not_before_pickup => "That day is on or after the pickup."
    :has_bin_level => "That day already has a bin level."
    :gone_by => "That day has gone by."
    :behind_the_log(latest) => "It's out of order with the {latest.label} in the log. {feed_order}"
    :out_of_order_with(other) =>
      "It's out of order with the booking for {words.day(other)}. {feed_order}"
  }
}

pub fn explain_slip(slip: Slip, flock: Flock, age: Age) -> CallError {
  target = words.weight(flock.setup.target.weight_at(age))
  too_much = "The bins hold only {words.pounds(flock.setup.bin_space)}."
  match slip {
    :odd_sample => calls.invalid(
      "That's far from the target of {target}. Enter one bird's average.",
      field: "sample",
    )
    :overfull_bins => calls.invalid(too_much, field: "bin_reading")
    :oversized_load(feed) => calls.invalid(too_much, field: feed.name)
  }
}

const more_than_bins = "That's more than the bins hold."

pub fn explain_pickup_slip(slip: PickupSlip) -> CallError {
  match slip {
    :in_the_future(age_today) =>
      calls.invalid("The flock is only {age_today.with_noun("day", "days")} old.", field: "age")
    :overfull_bins => calls.invalid(more_than_bins, field: "leftover")
  }
}

pub fn explain_conflict(conflict: Conflict) -> CallError {
  match conflict {
    :overfull_at_placement => calls.invalid(more_than_bins, field: "opening_feed")
    :smallest_load_over_truck =>
      calls.invalid("The smallest load can't be more than a truck holds.", field: "smallest_load")
    :finisher_before_grower =>
      calls.invalid("Finisher can't start before Grower.", field: "finisher_from")
    :weight_falls(week) =>
      calls.invalid("The target weight for day {week * 7} is less than the week before.")
    :log_in_the_future(age) =>
      calls.invalid("Day {age} is logged, and this would put it in the future.", field: "placed_on")
    :pickup_in_the_future => calls.invalid(
      "The flock is closed, and this would put the pickup in the future.",
      field: "pickup_age",
    )
  }
}
