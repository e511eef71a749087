// The level in the bins each morning, as it has been and as the plan would have it.
import ../parts/chart { Chart }
import ../parts/plot { Point, Series, Unit }
import ../rules/flock { Flock }
import ../rules/outlook { Outlook }
import ../rules/target { Age }

pub view BinLevels(flock: Flock, outlook: Outlook, age: Age) {
  last = flock.setup.pickup_age
  series = [
    Series { label: "So far", shape: :area, tone: "tone-feed", points: so_far(flock, outlook) },
    Series { label: "Planned", shape: :area, tone: "tone-flock", points: planned(outlook) },
    Series {
      label: "Full",
      shape: :dashed,
      tone: "tone-guide",
      points: plot.points(last, _ => flock.setup.bin_space),
    },
  ]

  <section class="panel levels">
    <hgroup>
      <h2>"Bin level"</h2><p>"Pounds in the bins each morning, with that day's delivery."</p>
    </hgroup>
    <Chart
      label="Bin level"
      series={series}
      unit={Unit { places: 0, suffix: " lb" }}
      last_age={last}
      marked_age={age}
    />
  </section>
}

fn so_far(flock: Flock, outlook: Outlook) -> List<Point> {
  var points = List<Point>(), opening: Int = flock.setup.opening_feed
  for age, closing in outlook.levels {
    points.append(morning(age, opening, flock.delivered_on(age)))
    opening = closing
  }

  if outlook.levels.size <= flock.setup.pickup_age {
    points.push(Point { age: outlook.levels.size, value: opening })
  }

  points
}

fn planned(outlook: Outlook) -> List<Point> {
  last = outlook.plan.last() else return []
  mornings = outlook.plan.flat_map(day => morning(day.need.age, day.opening, day.delivered()))
  mornings + [Point { age: last.need.age + 1, value: last.closing() }]
}

// A delivery is drawn as an upright step.
fn morning(age: Int, opening: Int, delivered: Int) -> List<Point> {
  before = Point { age, value: opening }
  if delivered > 0 { [before, Point { age, value: opening + delivered }] } else { [before] }
}
