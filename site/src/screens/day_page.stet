// The page of the book for one day, where everything gets logged.
import calls { Edit }
import drafts
import editing { Draft }
import form_state
import icons { Icon }
import widgets/dialog
import ../calendar
import ../farm
import ../refusals
import ../rules/bookings
import ../rules/entry { Entry }
import ../rules/feed { Load }
import ../rules/target { Age }
import ../words
import ./feed_fields { FeedFields }

pub view DayPage(age: Age, on.turn: Int) {
  <section id="day-page" class="panel day-page">
    <header>
      <hgroup>
        <h2>"Day {age}: {words.near_day(farm.flock.setup.date_at(age), calendar.today)}"</h2>
        <p>
          if farm.flock.days[age] is none { "Not logged yet" } else { "Logged" }
        </p>
      </hgroup>
      <div class="row">
        <button
          class="icon"
          aria-label="Day before"
          disabled={age == 0}
          on.click={on.turn(age - 1)}
        >
          <Icon name={icons.chevron_left}/>
        </button>
        <button
          class="icon"
          aria-label="Day after"
          disabled={age >= farm.latest_age}
          on.click={on.turn(age + 1)}
        >
          <Icon name={icons.chevron_right}/>
        </button>
      </div>
    </header>
    if farm.age_today < 0 {
      <p class="empty">"The first page opens on the day that the chicks come."</p>
    } else {
      <DayForm key="{farm.flock_key} {age}" id={farm.flock_id} age={age}/>
    }
  </section>
}

view DayForm(id: Int, age: Age) {
  var draft = Draft.of(Entry.of(farm.flock.days[age]))

  <form
    edits={edit @draft}
    key={age}
    on.submit={
      save(id, age, form)
      form.reset()
    }
  >
    <div class="fields">
      <label>"Dead" <input inputmode="numeric" placeholder="0" value={edit @draft.dead}/></label>
      <label>
        "Culled" <input inputmode="numeric" placeholder="0" value={edit @draft.culled}/>
      </label>
      <label>
        "Removed" <input inputmode="numeric" placeholder="0" value={edit @draft.removed}/>
      </label>
    </div>
    <label>"Water drunk (gal)" <input inputmode="numeric" value={edit @draft.water}/></label>
    <div class="fields two">
      <label>
        "Sample weight (lb)"
        <input inputmode="decimal" value={edit @draft.sample}/>
        <small>"Per bird. Target {words.weight(farm.flock.setup.target.weight_at(age))}"</small>
      </label>
      <label>
        "Bin level (lb)"
        <input inputmode="numeric" value={edit @draft.bin_reading}/>
        <small>"All bins, at day's end"</small>
      </label>
    </div>
    <DeliveryFields
      draft={edit @draft}
      booked={bookings.unfilled_on(farm.flock, farm.flock.setup.date_at(age))}
      suggested={farm.outlook.loads_on(age)}
    />
    <label>"Note" <textarea rows="1" value={edit @draft.note}></textarea></label>
    <drafts.Autosave name={draft_name(age)}/>
    <footer>
      <button class="primary">"Save day {age}"</button>
      if farm.flock.days[age] is not none {
        <button type="button" class="ghost" on.click={erase(id, age)}>"Erase"</button>
      }
    </footer>
  </form>
}

fn draft_name(age: Int) -> Text { "{farm.flock_key}, day {age}" }

// The flock's days before today whose pages have changes that were typed and not saved.
pub fn unsaved_days() -> List<Int> {
  earlier_days = farm.age_today.clamp(0, farm.flock.setup.pickup_age + 1)
  List.filled_by(earlier_days, age => age).filter(age => drafts.exists(draft_name(age)))
}

view DeliveryFields(edit draft: Draft<Entry>, booked: List<Load>, suggested: List<Load>) {
  live planned = if booked.is_empty() { suggested } else { booked }

  fn fill_in() {
    @draft.starter.set(entry.pounds_of(@planned, :starter))
    @draft.grower.set(entry.pounds_of(@planned, :grower))
    @draft.finisher.set(entry.pounds_of(@planned, :finisher))
    @draft.withdrawal.set(entry.pounds_of(@planned, :withdrawal))
  }

  <fieldset>
    <legend>"Feed delivered (lb)"</legend>
    if not @planned.is_empty() {
      <p class="planned">
        <span>
          "{if booked.is_empty() { "Planned" } else { "Booked" }}: {words.loads(@planned)}"
        </span>
        <button type="button" class="small" on.click={fill_in()}>"It came"</button>
      </p>
    }
    <FeedFields
      starter={edit @draft.starter}
      grower={edit @draft.grower}
      finisher={edit @draft.finisher}
      withdrawal={edit @draft.withdrawal}
    />
  </fieldset>
}

// Taking an Edit makes the form stop and ask if another tab has changed this page meanwhile.
fn save(id: Int, age: Age, change: Edit<Entry>) {
  day = form_state.typed(change).day()
  if entry.find_slip(day, farm.flock.setup, age) is some(slip) {
    fail refusals.explain_slip(slip, farm.flock, age)
  }

  farm.change_flock(id, flock => flock.record(age, day))
  farm.report_saved("Day {age} is saved.")
}

action erase(id: Int, age: Age) {
  skip if running

  if await dialog.confirm("Erase day {age}?", accept: "Erase it", is_destructive: true) {
    farm.change_flock(id, flock => flock.erase(age))
  }
}
