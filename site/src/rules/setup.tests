// March 1, 2027 is a Monday.
fn from_monday() -> Setup { Setup.typical("Test", Date { year: 2027, month: 3, day: 1 }) }

test "ages and dates agree" {
  setup = from_monday()
  expect setup.date_at(31) == Date { year: 2027, month: 4, day: 1 }
  expect setup.age_on(Date { year: 2027, month: 4, day: 1 }) == 31
  expect setup.age_on(Date { year: 2027, month: 2, day: 27 }) == -2
}

test "the mill delivers only on the days that are ticked" {
  setup = Setup { ..from_monday(), mill_days: [:tuesday, :sunday] }
  expect [0, 1, 2, 5, 6, 7, 8].filter(age => setup.is_mill_day(age)) == [1, 6, 8]
}

test "each feed starts on its day, and withdrawal follows the pickup" {
  setup = from_monday()
  expect [14, 15, 28, 29, 41, 42].map(age => setup.feed_at(age))
    == [:starter, :grower, :grower, :finisher, :finisher, :withdrawal]
  expect Setup { ..setup, pickup_age: 52 }.feed_at(44) == :finisher
}

test "the next flock's name counts on, if it ends in a number" {
  names = ["House 2, flock 9", "Spring", "Spring flock"].map(name => {
    Setup { ..from_monday(), name }.for_next_flock(from_monday().placed_on).name
  })

  expect names == ["House 2, flock 10", "Spring", "Spring flock"]
}
