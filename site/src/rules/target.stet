// The company's target curve, which says what a bird should weigh and eat at each age.

pub const max_age = 70

// A flock is 0 days old on the day that it's placed.
pub type Age = Int where 0 <= it <= max_age, "Enter a day from 0 to 70."

pub type Hundredths = Decimal(2)

// One bird's weight in pounds. Its `units` are hundredths of a pound, which the sums are done in.
pub type Weight = Hundredths
  where 0.01 <= it <= 20.00, "Enter one bird's weight, from 0.01 to 20 lb."

// The pounds that a thousand birds eat in a day.
pub type Intake = Int where 1 <= it <= 2000, "Enter from 1 to 2,000 lb."

pub data Week { weight: Weight, intake: Intake }

// The targets for days 0, 7, 14 and so on. The days between are on a straight line.
pub data Target { weeks: List<Week> } where weeks.size == max_age / 7 + 1

// These are round figures for a straight-run broiler, and aren't any one company's.
pub fn Target.typical() -> Target {
  weights: List<Weight> = [0.09, 0.44, 1.14, 2.12, 3.38, 4.78, 6.25, 7.65, 8.91, 10.03, 11.01]
  intakes: List<Intake> = [24, 80, 150, 227, 311, 388, 451, 493, 521, 535, 542]
  Target {
    weeks: List.filled_by(weights.size, i => Week { weight: weights[i], intake: intakes[i] }),
  }
}

// The weight that a bird should have, in hundredths of a pound.
pub fn Target.weight_at(self, age: Age) -> Int {
  claim 1 <= result <= 2000
  claim if age % 7 == 0 { result == @weeks[age / 7].weight.units }
  claim is_on_the_line(result, age, @weeks.map(week => week.weight.units))

  between(@weeks[age / 7].weight.units, @weeks[age.ceil_div(7)].weight.units, age % 7)
}

pub fn Target.intake_at(self, age: Age) -> Intake {
  claim if age % 7 == 0 { result == @weeks[age / 7].intake }
  claim is_on_the_line(result, age, @weeks.map(week => Int(week.intake)))

  between(@weeks[age / 7].intake, @weeks[age.ceil_div(7)].intake, age % 7)
}

// It's within a half of the straight line from the week before to the week after.
spec fn is_on_the_line(value: Int, age: Age, weekly: [Int]) -> Bool {
  every week in 1..weekly.size {
    if 7 * (week - 1) < age <= 7 * week {
      (7 * (weekly[week] - value) - (weekly[week] - weekly[week - 1]) * (7 * week - age)).abs() <= 3
    }
  }
}

fn between(start: Int, end: Int, days_into_week: Int) -> Int {
  (start * (7 - days_into_week) + end * days_into_week + 3) / 7
}

test "the days between two weeks are on a straight line" {
  target = Target.typical()
  expect [28, 29, 31, 35].map(age => target.weight_at(age)) == [338, 358, 398, 478]
  expect [0, 1, 69, 70].map(age => target.intake_at(age)) == [24, 32, 541, 542]
}
