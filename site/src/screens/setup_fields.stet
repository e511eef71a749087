// The fields of a flock's setup, which the forms for a new flock and an old one share.
import editing { Draft }
import ../rules/setup { Setup, Weekday }

pub view SetupFields(edit draft: Draft<Setup>) {
  <section class="panel">
    <h2>"The flock"</h2>
    <div class="fields two">
      <label>"Name" <input value={edit @draft.name}/></label>
      <label>"Birds placed" <input inputmode="numeric" value={edit @draft.placed}/></label>
      <label>"Placed on" <input type="date" value={edit @draft.placed_on}/></label>
      <label>"Pickup age (days)" <input inputmode="numeric" value={edit @draft.pickup_age}/></label>
    </div>
    <h2>"The feed program"</h2>
    <div class="fields">
      <label>"Grower from day" <input inputmode="numeric" value={edit @draft.grower_from}/></label>
      <label>
        "Finisher from day" <input inputmode="numeric" value={edit @draft.finisher_from}/>
      </label>
      <label>
        "Withdrawal days" <input inputmode="numeric" value={edit @draft.withdrawal_days}/>
      </label>
    </div>
    <p class="muted">"Starter comes first, and Withdrawal takes the last days before pickup."</p>
    <h2>"The bins and the mill"</h2>
    <div class="fields">
      <label>"All bins hold (lb)" <input inputmode="numeric" value={edit @draft.bin_space}/></label>
      <label>
        "Starter on hand (lb)" <input inputmode="numeric" value={edit @draft.opening_feed}/>
      </label>
      <label>"A truck holds (lb)" <input inputmode="numeric" value={edit @draft.truck}/></label>
    </div>
    <p class="muted">"Starter on hand is what's in the bins when the chicks come."</p>
    <fieldset>
      <legend>"The mill delivers on"</legend>
      <div class="row">
        for day in Weekday.all {
          <label>
            <input type="checkbox" value={day.name} checked={edit @draft.mill_days}/> {day.label}
          </label>
        }
      </div>
    </fieldset>
    <div class="fields">
      <label>"Mill's notice (days)" <input inputmode="numeric" value={edit @draft.notice}/></label>
      <label>
        "Smallest load (lb)" <input inputmode="numeric" value={edit @draft.smallest_load}/>
      </label>
    </div>
    <p class="muted">
      "The notice is in calendar days. Nothing is suggested sooner than that, or under the mill's "
      "smallest load."
    </p>
  </section>
  <TargetFields draft={edit @draft}/>
}

view TargetFields(edit draft: Draft<Setup>) {
  <section class="panel">
    <hgroup>
      <h2>"The company's target curve"</h2>
      <p>"Copy these from your company's sheet. The days between are filled in for you."</p>
    </hgroup>
    <div class="weeks">
      <span></span>
      <span>"Weight per bird (lb)"</span>
      <span>"Daily feed per 1,000 (lb)"</span>
      for week, _ in @draft.target.weeks key week {
        <span>"Day {week * 7}"</span>
        <div>
          <input
            aria-label="Weight on day {week * 7}"
            inputmode="decimal"
            value={edit @draft.target.weeks[week].weight}
          />
        </div>
        <div>
          <input
            aria-label="Feed on day {week * 7}"
            inputmode="numeric"
            value={edit @draft.target.weeks[week].intake}
          />
        </div>
      }
    </div>
  </section>
}
