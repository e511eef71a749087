// Closing a flock once it has gone to the plant, and how it turned out.
import icons { Icon }
import widgets/dialog
import ../calendar
import ../farm
import ../parts/figure { Figure }
import ../refusals
import ../rules/bins
import ../rules/entry
import ../rules/feed { Feed, Pounds }
import ../rules/flock { Flock, Pickup }
import ../rules/growth
import ../rules/harvest { Harvest }
import ../rules/setup { PickupAge }
import ../rules/target { Weight }
import ../words

pub view PickupButton(id: Int) {
  var is_asking = false

  if farm.flock.pickup is some(pickup) {
    <button on.click={reopen(id, pickup)}><Icon name={icons.undo_2}/>"Reopen"</button>
  } else if farm.age_today >= 1 {
    <button on.click={@is_asking = true}><Icon name={icons.truck}/>"Record pickup"</button>
    if @is_asking { <PickupDialog id={id} on.close={@is_asking = false}/> }
  }
}

view PickupDialog(id: Int, on.close) {
  <dialog.Dialog aria-label="Record pickup" on.close={on.close()}>
    // allow(unchecked-edit): The flock has no pickup yet, and the form only suggests today's age.
    <form
      on.submit={
        close(id, form)
        on.close()
      }
    >
      <h2>"{farm.flock.setup.name} has gone to the plant"</h2>
      <label>
        "Age at pickup (days)" <input name="age" inputmode="numeric" value={farm.latest_age}/>
      </label>
      <label>"Average weight (lb)" <input name="weight" inputmode="decimal" autofocus/></label>
      <label>"Feed left in the bins (lb)" <input name="leftover" inputmode="numeric"/></label>
      <footer>
        <button type="button" class="ghost" on.click={on.close()}>"Cancel"</button>
        <button class="primary">"Close the flock"</button>
      </footer>
    </form>
  </dialog.Dialog>
}

fn close(id: Int, age: PickupAge, weight: Weight, leftover: Pounds) {
  if entry.find_pickup_slip(age, leftover, farm.flock.setup, calendar.today) is some(slip) {
    fail refusals.explain_pickup_slip(slip)
  }

  farm.change_flock(id, flock => flock.close(age, Pickup { weight, leftover }))
}

action reopen(id: Int, pickup: Pickup) {
  skip if running

  weight = words.weight(pickup.weight.units)
  if await dialog.confirm(
    "Reopen {farm.flock.setup.name}?",
    detail: "The weight of {weight} and the {words.pounds(pickup.leftover)} left over will be erased.",
    accept: "Reopen it",
    is_destructive: true,
  ) {
    farm.change_flock(id, flock => flock.reopen())
  }
}

// These take the place of the forecast's headlines.
pub view Results(flock: Flock, pickup: Pickup) {
  raised = Harvest.of(flock, pickup)
  used = max(0, Feed.all.sum(feed => bins.delivered_of(flock, feed)) - pickup.leftover)

  <dl class="figures">
    <Figure
      label="Birds picked up"
      value={raised.picked_up.with_commas()}
      detail={words.losses(flock, raised.picked_up)}
    />
    <Figure
      label="Weight at pickup"
      value={words.weight(pickup.weight.units)}
      detail="The curve said {words.weight(growth.weight_at(flock, flock.setup.pickup_age))}"
    />
    <Figure
      label="Feed used"
      value={words.pounds(used)}
      detail={feed_for_each_pound(used, raised)}
    />
    <Figure
      label="Feed left over"
      value={words.pounds(pickup.leftover)}
      detail="{words.ratio(pickup.leftover, 2000)} tons"
    />
  </dl>
}

fn feed_for_each_pound(used: Int, raised: Harvest) -> Text {
  live_weight = raised.weight / 100
  if live_weight == 0 { return "" }
  text = "{words.ratio(used, live_weight)} lb for each lb picked up"
  if raised.thinned > 0 { "{text} or removed, partly estimated" } else { text }
}
