// Shows that what the bins had at an age doesn't depend on any later page.
part of bins

pub proof fn eaten_ignores_later_pages(a: Flock, b: Flock, age: Age) {
  require agree_through(a, b, age)

  claim eaten_by(a, age) == eaten_by(b, age)

  appetite_ignores_later_pages(a, b, age)
  level_ignores_later_pages(a, b, age, appetite_by(a, age))
}

// So nothing that's saved on a day's page takes away the earlier feed that was there that morning.
pub proof fn page_only_adds_earlier_feed(before: Flock, after: Flock, age: Age) {
  require age > 0 and agree_through(before, after, age - 1) and before.days[age] is none

  claim earlier_feed_on(after, age)
    == earlier_feed_on(before, age) + earlier_feed_in(after.days[age]?.loads else [])

  appetite_ignores_later_pages(before, after, age - 1)
  level_ignores_later_pages(before, after, age - 1, appetite_by(before, age - 1))
}

proof fn appetite_ignores_later_pages(a: Flock, b: Flock, age: Age) {
  require agree_through(a, b, age)

  claim appetite_by(a, age) == appetite_by(b, age)

  stretches_ignore_later_pages(a, b, age, readings_in(a.days[..age + 1]))
}

proof fn stretches_ignore_later_pages(a: Flock, b: Flock, age: Age, readings: [Reading]) {
  require agree_through(a, b, age) and every reading in readings { reading.age <= age }

  claim went_over(a, readings) == went_over(b, readings)
  claim expected_over(a, readings) == expected_over(b, readings)
  claim bent_over(a, readings) == bent_over(b, readings)

  spec last = readings.size - 1
  if last >= 1 {
    stretch_ignores_later_pages(a, b, readings[last - 1].age, readings[last].age)
    stretches_ignore_later_pages(a, b, age, readings[..last])
  }
}

proof fn stretch_ignores_later_pages(a: Flock, b: Flock, first: Age, last: Age) {
  require agree_through(a, b, last)

  claim delivered_between(a, first, last) == delivered_between(b, first, last)
  claim expected_between(a, first, last) == expected_between(b, first, last)
  claim bent_between(a, first, last) == bent_between(b, first, last)

  growth.bend_ignores_later_pages(a, b, last)
  if first < last { stretch_ignores_later_pages(a, b, first, last - 1) }
}

proof fn level_ignores_later_pages(a: Flock, b: Flock, age: Age, appetite: Appetite) {
  require agree_through(a, b, age)

  claim level_by_log(a, age, appetite) == level_by_log(b, age, appetite)

  meal_ignores_later_pages(a, b, age, appetite)
  if age > 0 { level_ignores_later_pages(a, b, age - 1, appetite) }
}

proof fn meal_ignores_later_pages(a: Flock, b: Flock, age: Age, appetite: Appetite) {
  require agree_through(a, b, age)

  claim eaten_on(a, age, a.live_at(age), appetite) == eaten_on(b, age, b.live_at(age), appetite)

  growth.bend_ignores_later_pages(a, b, age)
}
