// Each day's drinking, with the sudden drops picked out.
import ../parts/chart { Chart }
import ../parts/plot { Series, Unit }
import ../rules/flock { Flock }
import ../rules/target { Age }
import ../rules/water

pub view WaterPanel(flock: Flock, age: Age) {
  <section class="panel water">
    <hgroup>
      <h2>"Water"</h2>
      <p>
        "Gallons a day. A day that's {water.alarming_percent}% or more below what was expected is flagged."
      </p>
    </hgroup>
    if flock.days.any(day => day?.water is not none) {
      <Chart
        label="Water"
        series={water_series(flock)}
        unit={Unit { places: 0, suffix: " gal" }}
        last_age={flock.setup.pickup_age}
        marked_age={min(age, flock.last_logged() else 0)}
      />
    } else {
      <p class="empty">
        "Log the gallons that they drink each day, and any sudden drop will show here."
      </p>
    }
  </section>
}

fn water_series(flock: Flock) -> List<Series> {
  last = flock.setup.pickup_age
  usual = plot.points(last, age => {
    if water.drop_at(flock, age) is none { flock.days[age]?.water } else { none }
  })

  drops = plot.points(last, age => water.drop_at(flock, age)?.gallons)
  expected = plot.points(last, age => water.drop_at(flock, age)?.expected)
  [
    Series { label: "Drunk", shape: :bars, tone: "tone-water", points: usual },
    Series { label: "Sudden drop", shape: :bars, tone: "tone-alarm", points: drops },
    Series { label: "Expected", shape: :dots, tone: "tone-alarm", points: expected },
  ]
}
