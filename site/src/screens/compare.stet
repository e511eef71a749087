// The Compare screen, which holds this flock against earlier ones at an age that she picks.
import widgets/tabs
import ../farm
import ../layout { Layout }
import ../parts/chart { Chart }
import ../parts/figure { Figure }
import ../parts/plot { Series }
import ../rules/comparison { Measure }
import ../rules/flock { Flock }
import ../rules/target { Age }
import ./measures { tones }
import ./standings { Standings }

pub view Compare() at "/compare" in Layout {
  live earlier = farm.book.earlier_than(farm.flock)

  <title>"Compare {farm.flock.setup.name}"</title>
  <header>
    <hgroup>
      <h1>"{farm.flock.setup.name} against earlier flocks"</h1>
      <p>"Every flock is taken at the same age, whatever the date was."</p>
    </hgroup>
  </header>
  if @earlier.is_empty() {
    <p class="empty">
      "No flock in the book was placed before this one. Your next will be compared with it."
    </p>
  } else if farm.flock.last_logged() is some(reached) {
    <AtOneAge key={farm.flock_key} flock={farm.flock} earlier={@earlier} reached={reached}/>
  } else {
    <p class="empty">"Log this flock's first day, and it'll be compared here."</p>
  }
}

view AtOneAge(flock: Flock, earlier: List<Flock>, reached: Age) {
  var chosen_age: Int? = none
  var measure = Measure.weight
  live flocks = [flock] + earlier
  live age: Int = (@chosen_age else reached).clamp(0, reached)

  <div class="age">
    <strong>"At {@age.with_noun("day", "days")} old"</strong>
    <input
      type="range"
      aria-label="Age"
      min="0"
      max={reached}
      value={@age}
      on.input={@chosen_age = value}
    />
  </div>
  <dl class="figures">
    for each_measure in Measure.all {
      standing = comparison.compare(flock, earlier, each_measure, @age)
      <Figure
        label={measures.label(each_measure)}
        value={measures.show(each_measure, standing.own)}
        detail={measures.show_difference(each_measure, standing.difference())}
      />
    }
  </dl>
  <section class="panel">
    <tabs.Tabs
      id="measure"
      aria-label="Measure"
      items={Measure.all}
      selected={@measure}
      on.select={@measure = value}
    >
      view label(tab) { "{measures.label(tab)}" }
    </tabs.Tabs>
    <tabs.Panel id="measure">
      <Curves flocks={@flocks} measure={@measure} age={@age}/>
    </tabs.Panel>
  </section>
  <Standings flock={flock} earlier={earlier} age={@age}/>
}

view Curves(flocks: List<Flock>, measure: Measure, age: Age) {
  live last_age = flocks.map(flock => flock.setup.pickup_age).max() else 1
  live series = List.filled_by(flocks.size, i => Series {
    label: flocks[i].setup.name,
    shape: :line,
    tone: tones[i],
    points: plot.points(@last_age, day => comparison.figure(flocks[i], measure, day)),
  })

  <p class="meaning">{measures.meaning(measure)}</p>
  <Chart
    label={measures.label(measure)}
    series={@series}
    unit={measures.unit(measure)}
    last_age={@last_age}
    marked_age={age}
  />
}
