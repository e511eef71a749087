// Shows that what the bins had at an age doesn't depend on any later page.
part of bins

pub proof fn eaten_ignores_later_pages(a: Flock, b: Flock, age: Age) {
  require agree_through(a, b, age)

  claim eaten_by(a, age) == eaten_by(b, age)

  appetite_ignores_later_pages(a, b, age)
  level_ignores_later_pages(a, b, age, appetite_by(a, age))
}

// So nothing that's saved on a day's page takes away the earlier feed that was there that morning.
pub proof fn page_only_adds_earlier_feed(before: Flock, after: Flock, age: Age) {
  require age > 0 and agree_through(before, after, age - 1) and before.days[age] is none

  claim earlier_feed_on(after, age)
    == earlier_feed_on(before, age) + earlier_feed_in(after.days[age]?.loads else [])

  appetite_ignores_later_pages(before, after, age - 1)
  level_ignores_later_pages(before, after, age - 1, appetite_by(before, age - 1))
}

proof fn level_ignores_later_pages(a: Flock, b: Flock, age: Age, appetite: Appetite) {
  require agree_through(a, b, age)

  claim level_by_log(a, age, appetite) == level_by_log(b, age, appetite)

  meal_ignores_later_pages(a, b, age, appetite)
  if age > 0 { level_ignores_later_pages(a, b, age - 1, appetite) }
}
