import ./appetite
import ./early_feed
import ./outlook { Outlook }
import ./water

test "on any day of the week, the sample has one drop in drinking and a plan that works" {
  today = Date { year: 2027, month: 3, day: each(1..8) }
  book = sample_book(today)
  flock = book.flocks[book.current(today) else panic("there's no flock")]
  expect flock.last_logged() == 30 and book.earlier_than(flock).size == 3
  expect water.current_drop(flock)?.age == 30
  for age in 0..30 { expect water.drop_at(flock, age) is none }
  for age in 0..=30 { expect appetite.disagreement_by(flock, age) is none }
  outlook = Outlook.of(flock, today)
  expect outlook.first_dry_day() is none and outlook.overfull_day(flock) is none
  expect outlook.late_for_withdrawal(flock) == 0 and early_feed.find_all(flock, outlook, 31) == []
  expect flock.setup.notice == 3 and outlook.deliveries().count(day => day.is_booked()) == 1
  expect outlook.overflows(flock.setup.bin_space) == [] and outlook.leftover() < 500
}
