// The company's curve, the sample weights, and the curve that they bend it to.
import ../parts/chart { Chart }
import ../parts/plot { Series, Unit }
import ../rules/flock { Flock }
import ../rules/growth
import ../rules/target { Age }

pub view GrowthPanel(flock: Flock, age: Age) {
  <section class="panel growth">
    <hgroup>
      <h2>"Growth"</h2><p>"The company's curve, bent to your sample weights. Pounds per bird."</p>
    </hgroup>
    <Chart
      label="Growth"
      series={growth_series(flock, age)}
      unit={Unit { places: 2, suffix: " lb" }}
      last_age={flock.setup.pickup_age}
      marked_age={age}
    />
  </section>
}

fn growth_series(flock: Flock, today: Age) -> List<Series> {
  last = flock.setup.pickup_age
  target = plot.points(last, age => flock.setup.target.weight_at(age))
  bent = plot.points(last, age => growth.weight_at(flock, age))
  samples = plot.points(last, age => flock.days[age]?.sample?.units)
  [
    Series { label: "Target", shape: :line, tone: "tone-guide", points: target },
    Series { label: "This flock", shape: :line, tone: "tone-flock", points: bent[..today + 1] },
    Series {
      label: "Forecast",
      shape: :dashed,
      tone: "tone-flock",
      points: if today < last { bent[today..] } else { [] },
    },
    Series { label: "Sample", shape: :dots, tone: "tone-measured", points: samples },
  ]
}
