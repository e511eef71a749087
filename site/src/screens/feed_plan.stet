// The Feed screen, which has what's in the bins and what to order.
import ../calendar
import ../farm
import ../layout { Layout }
import ../parts/bin_drawing { BinDrawing }
import ../parts/figure { Figure }
import ../rules/bins
import ../rules/flock { Flock }
import ../rules/outlook { Outlook }
import ../words
import ./alerts { FeedAlerts }
import ./bin_levels { BinLevels }
import ./deliveries { Deliveries, FeedTotals }

pub view FeedPlan() at "/feed" in Layout {
  flock = farm.flock
  outlook = farm.outlook

  <title>"Feed for {flock.setup.name}"</title>
  <header>
    <hgroup>
      <h1>"Feed for {flock.setup.name}"</h1>
      <p>"Enough to last until pickup, and as little as possible after it."</p>
    </hgroup>
  </header>
  <FeedAlerts flock={flock} outlook={outlook} age_today={farm.age_today}/>
  <FeedFigures flock={flock} outlook={outlook}/>
  <Deliveries key={farm.flock_key} id={farm.flock_id} flock={flock} outlook={outlook}/>
  <div class="beside side-last">
    <BinLevels flock={flock} outlook={outlook} age={farm.latest_age}/>
    <section class="panel">
      <hgroup><h2>"In the bins"</h2><p>{basis(flock)}</p></hgroup>
      <BinDrawing layers={bins.contents(flock, outlook.stock)} bin_space={flock.setup.bin_space}/>
    </section>
  </div>
  <FeedTotals flock={flock} outlook={outlook}/>
}

view FeedFigures(flock: Flock, outlook: Outlook) {
  next = outlook.plan.first() else return
  day = words.near_day(flock.setup.date_at(next.need.age), calendar.today)
  trips = outlook.suggestions().size

  <dl class="figures">
    <Figure
      label="{day}, first thing"
      value={words.pounds(outlook.stock)}
      detail={match outlook.days_of_feed() {
        none => "Lasts until pickup"
        some(0) => "Less than a day's feed"
        some(days) => "Lasts {days.with_noun("full day", "full days")}"
      }}
    />
    <Figure
      label="Eating a day"
      value={words.pounds(next.need.eats)}
      detail="{next.need.feed.label} is due"
    />
    <Figure
      label="Still to order"
      value={words.pounds(outlook.still_to_order())}
      detail="In {trips.with_noun("delivery", "deliveries")}"
    />
    <Figure
      label="Left at pickup"
      value={words.pounds(outlook.leftover())}
      detail="If the forecast holds"
    />
  </dl>
}

fn basis(flock: Flock) -> Text {
  if flock.pickup is not none { return "As you recorded it at pickup." }
  match flock.days.find_last_where(day => day?.bin_reading is not none) {
    some(age) => "Estimated from your reading on day {age}."
    none => "Estimated from the deliveries. Log a bin level to correct it."
  }
}
