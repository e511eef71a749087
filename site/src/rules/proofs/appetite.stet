// Shows that what the birds eat at an age doesn't depend on any later page.
part of appetite

pub proof fn appetite_ignores_later_pages(a: Flock, b: Flock, age: Age) {
  require agree_through(a, b, age)

  claim appetite_by(a, age) == appetite_by(b, age)

  stretches_ignore_later_pages(a, b, age, readings_in(a.days[..age + 1]))
}

proof fn stretches_ignore_later_pages(a: Flock, b: Flock, age: Age, readings: [Reading]) {
  require agree_through(a, b, age) and every reading in readings { reading.age <= age }

  claim went_over(a, readings) == went_over(b, readings)
  claim expected_over(a, readings) == expected_over(b, readings)
  claim bent_over(a, readings) == bent_over(b, readings)

  spec last = readings.size - 1
  if last >= 1 {
    stretch_ignores_later_pages(a, b, readings[last - 1].age, readings[last].age)
    stretches_ignore_later_pages(a, b, age, readings[..last])
  }
}

proof fn stretch_ignores_later_pages(a: Flock, b: Flock, first: Age, last: Age) {
  require agree_through(a, b, last)

  claim delivered_between(a, first, last) == delivered_between(b, first, last)
  claim expected_between(a, first, last) == expected_between(b, first, last)
  claim bent_between(a, first, last) == bent_between(b, first, last)

  growth.bend_ignores_later_pages(a, b, last)
  if first < last { stretch_ignores_later_pages(a, b, first, last - 1) }
}

pub proof fn meal_ignores_later_pages(a: Flock, b: Flock, age: Age, appetite: Appetite) {
  require agree_through(a, b, age)

  claim eaten_on(a, age, a.live_at(age), appetite) == eaten_on(b, age, b.live_at(age), appetite)

  growth.bend_ignores_later_pages(a, b, age)
}
