// What a chart shows, and where its gridlines go. Every chart has the flock's age along the bottom.
import ../words

pub data Point { age: Int, value: Int }

pub type Shape = line | dashed | area | dots | bars

// `tone` is a class in style.css that gives the series its color.
pub data Series { label: Text, shape: Shape, tone: Literal, points: List<Point> }

// Values are whole numbers of the unit's tenths or hundredths, as `places` says.
pub data Unit { places: Int, suffix: Text }

pub fn Unit.show(self, value: Int) -> Text { "{words.fixed(value, @places)}{@suffix}" }

// A gridline's label leaves out decimals that none of them needs.
pub fn Unit.show_gridline(self, value: Int, step: Int) -> Text {
  scale = Int(10).pow(@places)
  if step % scale == 0 { (value / scale).with_commas() } else { words.fixed(value, @places) }
}

// The points for the ages up to `last_age` that have a value.
pub fn points(last_age: Int, value_at: fn(Int) -> Int?) -> List<Point> {
  var found = List<Point>()
  for age in 0..=last_age {
    if value_at(age) is some(value) { found.push(Point { age, value }) }
  }

  found
}

// The last of them, if there are several at that age.
pub fn Series.value_at(self, age: Int) -> Int? {
  @points.last_where(point => point.age == age)?.value
}

// The points as SVG wants them. Its y runs down the page, so the values are negated.
pub fn Series.outline(self) -> Text { @points.map(point => "{point.age},{-point.value}").join(" ") }

// The outline, closed along the bottom of the chart.
pub fn Series.region(self) -> Text {
  first = @points.first() else return ""
  "{first.age},0 {@outline()} {@points[@points.size - 1].age},0"
}

// The vertical axis runs from 0 to `top`, with a gridline at each `step`.
pub data Axis { step: Int, top: Int }

pub fn Axis.fitting(series: [Series]) -> Axis {
  highest = max(1, series.flat_map(one => one.points.map(point => point.value)).max() else 1)
  var power = 1
  loop {
    for step in [power, 2 * power, 5 * power] {
      if highest <= 6 * step { return Axis { step, top: highest.ceil_div(step) * step } }
    }

    power *= 10
  }
}

test "the axis ends on a round number that's at or above every point" {
  axis_for = [0, 7, 765, 60_000, 60_001].map(value => {
    Axis.fitting([Series { label: "", shape: :line, tone: "", points: [Point { age: 0, value }] }])
  })

  expect axis_for.map(axis => (axis.step, axis.top))
    == [(1, 1), (2, 8), (200, 800), (10_000, 60_000), (20_000, 80_000)]
}
