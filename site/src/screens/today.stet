// The screen that she opens each day.
import icons { Icon }
import ../calendar
import ../farm
import ../layout { Layout }
import ../parts/timeline { Timeline }
import ../words
import ./alerts { FeedAlerts, OrderAlert, PickupAlert, UnsavedAlert, WaterAlert }
import ./day_page { DayPage }
import ./growth_panel { GrowthPanel }
import ./headlines { Headlines }
import ./pickup { PickupButton, Results }
import ./water_panel { WaterPanel }

pub view Today(edit day: Int? = none) at "/" in Layout {
  flock = farm.flock
  setup = flock.setup

  <title>"Chicken House Daily Book"</title>
  <header>
    <hgroup>
      <h1>"{setup.name}, {words.stage(flock, calendar.today)}"</h1>
      <p>
        "{words.birds(setup.placed)} placed {words.day(setup.placed_on)}"
        " · Pickup {words.day(setup.date_at(setup.pickup_age))}"
      </p>
    </hgroup>
    <div class="row">
      <a class="button" href="/setup"><Icon name={icons.settings_2}/>"Setup"</a>
      <PickupButton key={farm.flock_key} id={farm.flock_id}/>
    </div>
  </header>
  <Timeline flock={flock} age_today={farm.age_today}/>
  <PickupAlert flock={flock} age_today={farm.age_today}/>
  <WaterAlert
    flock={flock}
    on.dismiss={farm.change_flock(farm.flock_id, it => it.dismiss_drops())}
  />
  <FeedAlerts flock={flock} outlook={farm.outlook} age_today={farm.age_today}/>
  <OrderAlert flock={flock} outlook={farm.outlook} age_today={farm.age_today}/>
  <UnsavedAlert ages={day_page.unsaved_days()}/>
  if flock.pickup is some(pickup) {
    <Results flock={flock} pickup={pickup}/>
  } else {
    <Headlines flock={flock} outlook={farm.outlook} age={farm.latest_age}/>
  }
  <div class="beside">
    <DayPage age={(@day else farm.latest_age).clamp(0, farm.latest_age)} on.turn={@day = value}/>
    <div class="stack">
      <GrowthPanel flock={flock} age={farm.latest_age}/>
      <WaterPanel flock={flock} age={farm.latest_age}/>
    </div>
  </div>
}
