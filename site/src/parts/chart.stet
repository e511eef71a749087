// Draws some series against the flock's age. Pointing at a day, or moving to it with the arrow
// keys, puts its values in the legend.
//
// The SVG is in the data's own units and is stretched to fit. Text and dots would stretch with it,
// so they're HTML, placed by percentages.
import ./plot { Axis, Series, Unit }

// `marked_age` gets an upright line, and is the day that the legend reads until one is pointed at.
pub view Chart(label: Str, series: List<Series>, unit: Unit, last_age: Int, marked_age: Int) {
  var pointed_age: Int? = none
  live axis = Axis.fitting(series)
  live read_age = @pointed_age else marked_age

  fn point_at(event: PointerEvent) {
    @pointed_age = (event.x / event.width * F64(last_age)).round().to_int_clamped(0, last_age)
  }

  <figure class="chart" aria-label={label}>
    <Legend series={series} unit={unit} age={@read_age}/>
    <div
      class="plot"
      role="slider"
      tabindex="0"
      aria-label="{label}: day to read"
      aria-valuemin="0"
      aria-valuemax={last_age}
      aria-valuenow={@read_age}
      on.keydown.left.prevent={@pointed_age = max(0, @read_age - 1)}
      on.keydown.right.prevent={@pointed_age = min(last_age, @read_age + 1)}
      on.blur={@pointed_age = none}
      on.pointerdown={point_at(event)}
      on.pointermove={point_at(event)}
      on.pointerleave={@pointed_age = none}
    >
      <Grid axis={@axis} unit={unit} last_age={last_age}/>
      for i, one in series key i {
        <Marks series={one} top={@axis.top} last_age={last_age}/>
      }
      <div class="cursor" style.left="{percent(@read_age, last_age)}%"></div>
    </div>
  </figure>
}

view Legend(series: List<Series>, unit: Unit, age: Int) {
  <figcaption>
    <b>"Day {age}"</b>
    for i, one in series if not one.points.is_empty() key i {
      <span class="entry {one.tone} {one.shape.name}">
        {one.label}
        if one.value_at(age) is some(value) { " " <b>{unit.show(value)}</b> }
      </span>
    }
  </figcaption>
}

view Grid(axis: Axis, unit: Unit, last_age: Int) {
  for line in 0..=axis.top / axis.step {
    <div class="gridline" style.bottom="{percent(line * axis.step, axis.top)}%">
      <span>{unit.show_gridline(line * axis.step, axis.step)}</span>
    </div>
  }
  for week in 0..=last_age / 7 {
    <span class="week" style.left="{percent(week * 7, last_age)}%">"{week * 7}"</span>
  }
}

view Marks(series: Series, top: Int, last_age: Int) {
  <div class="marks {series.tone} {series.shape.name}" data-series={series.label}>
    match series.shape {
      :line | :dashed | :area => {
        <svg viewBox="0 {-top} {last_age} {top}" preserveAspectRatio="none">
          if series.shape is :area { <polygon points={series.region()}/> }
          <polyline points={series.outline()}/>
        </svg>
      }
      :dots | :bars => {
        for point in series.points key point.age {
          <span
            style.left="{percent(point.age, last_age)}%"
            style.height="{percent(point.value, top)}%"
            style.width="{percent(7, last_age * 10)}%"
          ></span>
        }
      }
    }
  </div>
}

fn percent(part: Int, whole: Int) -> F64 { (F64(part) * 100.0 / F64(whole)).round_to(2) }
