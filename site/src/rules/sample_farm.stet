// A made-up farm, for someone who has no flocks in the book yet. Its dates are counted back from
// today, so that its newest flock is always partway through.
import random
import time { Date }
import ./book { Book }
import ./day { Day }
import ./flock { Flock, Pickup }
import ./orders { Need, PlannedDay, Supply }
import ./outlook { Outlook }
import ./setup { Setup }
import ./target { Age, Weight }

// `pace` is the weight that the birds settle at, in thousandths of the target.
data Story {
  number: Int,
  days_ago: Int,
  pickup_age: Int,
  pace: Int,
  frailty: Int,
  leftover: Int = 0,
  dry_line_on: Int? = none,
}

const stories = [
  Story { number: 21, days_ago: 226, pickup_age: 49, pace: 1005, frailty: 10, leftover: 5500 },
  Story { number: 22, days_ago: 163, pickup_age: 45, pace: 935, frailty: 15, leftover: 8000 },
  Story { number: 23, days_ago: 97, pickup_age: 51, pace: 985, frailty: 12, leftover: 1500 },
  Story { number: 24, days_ago: 31, pickup_age: 49, pace: 1055, frailty: 9, dry_line_on: 30 },
]

const mill_notice = 3

pub fn sample_book(today: Date) -> Book {
  var book = Book()
  for story in stories {
    flock = raise(story, today) catch _ { panic("the sample farm breaks a rule") }
    _ = book.add(flock)
  }

  book
}

fn raise(story: Story, today: Date) -> Flock {
  placed_on = Date.from_day_number(today.day_number() - story.days_ago)
  setup = Setup {
    ..Setup.typical("Flock {story.number}", placed_on),
    pickup_age: story.pickup_age,
    opening_feed: 30_000,
  }

  var flock = Flock(setup), chance = random.new(story.number)
  for planned in feeding(story, setup) {
    if planned.need.age >= story.days_ago { break }
    flock.record(planned.need.age, page_for(story, setup, planned, chance.below(100)))
  }

  if story.days_ago > story.pickup_age {
    weight = true_weight(story, setup, story.pickup_age)
    flock.close(story.pickup_age, Pickup { weight, leftover: story.leftover })
  }

  // The next truck is booked before the notice is set, as if she had ordered it days ago.
  if Outlook.of(flock, today).suggestions().first() is some(next) {
    flock.book(setup.date_at(next.need.age), next.loads, today)
  }

  flock.change_setup(Setup { ..flock.setup, notice: mill_notice })
  flock
}

// The leftover is ordered as if the birds would eat it on their last day.
fn feeding(story: Story, setup: Setup) -> List<PlannedDay> {
  needs = List.filled_by(setup.pickup_age, age => {
    surplus = if age == setup.pickup_age - 1 { story.leftover } else { 0 }
    eats = true_intake(story, setup, age) + surplus
    Need { age, eats, feed: setup.feed_at(age), is_mill_day: setup.is_mill_day(age) }
  })

  stock = setup.opening_feed
  orders.plan(needs, Supply {
    bin_space: setup.bin_space,
    truck: setup.truck,
    stock,
    latest_feed: :starter,
  })
}

// `luck` is from 0 to 99, and makes the figures wander as real ones do.
fn page_for(story: Story, setup: Setup, planned: PlannedDay, luck: Int) -> Day {
  age = planned.need.age
  eaten = true_intake(story, setup, age)
  lost = (12 + 40 / (1 + (age - 2).abs()) + age * age / 200) * story.frailty * (70 + luck) / 1200
  is_line_dry = story.dry_line_on == age
  level = planned.opening + planned.delivered() - eaten

  Day {
    dead: lost - lost / 4,
    culled: lost / 4,
    water: eaten * (212 + luck / 10) / 1000 * (if is_line_dry { 80 } else { 100 }) / 100,
    sample: if age > 0 and age % 7 == 0 { true_weight(story, setup, age) } else { none },
    loads: planned.loads,
    bin_reading: if age % 4 == 0 { level / 500 * 500 } else { none },
    note: if is_line_dry { "Litter looks dry under line 3." } else { "" },
  }
}

// A flock takes four weeks to settle at its own pace.
fn pace_at(story: Story, age: Age) -> Int { 1000 + (story.pace - 1000) * min(age, 28) / 28 }

fn true_weight(story: Story, setup: Setup, age: Age) -> Weight {
  Weight.units(setup.target.weight_at(age) * pace_at(story, age) / 1000)
}

// About 3 birds in 100 are lost along the way.
fn true_intake(story: Story, setup: Setup, age: Age) -> Int {
  setup.placed * 97 / 100 * setup.target.intake_at(age) * pace_at(story, age) / 1_000_000
}
