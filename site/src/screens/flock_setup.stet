// The screens that start a flock and that change its setup.
import calls { Edit }
import drafts
import editing { Draft }
import form_state
import router
import ../calendar
import ../farm
import ../layout { Layout }
import ../refusals
import ../rules/setup { Setup }
import ./setup_fields { SetupFields }

pub view NewFlock() at "/new" in Layout {
  var draft = Draft<Setup>.blank().preset((edit new) => new.set(suggested_setup()))

  <title>"Start a flock"</title>
  <header>
    <hgroup>
      <h1>"Start a flock"</h1>
      <p>
        if farm.is_sample {
          "These figures are for a typical house. Change them to yours and your company's."
        } else {
          "The house and the program are copied from {farm.flock.setup.name}."
        }
      </p>
    </hgroup>
  </header>
  <form
    class="setup"
    edits={edit @draft}
    key={1}
    on.submit={
      start(form)
      form.reset()
      router.push("/")
    }
  >
    <drafts.Autosave name="new flock"/>
    <SetupFields draft={edit @draft}/>
    <SetupFooter label="Start the flock"/>
  </form>
}

view SetupFooter(label: Str) {
  <footer>
    <button
      type="button"
      class="ghost"
      on.click={
        form.reset()
        router.push("/")
      }
    >
      "Cancel"
    </button>
    <button class="primary">{label}</button>
  </footer>
}

fn suggested_setup() -> Setup {
  if farm.is_sample { return Setup.typical("Flock 1", calendar.today) }
  farm.flock.setup.for_next_flock(calendar.today)
}

fn start(setup: Setup) {
  if setup.find_conflict() is some(conflict) { fail refusals.explain_conflict(conflict) }
  farm.start_flock(setup)
}

pub view ChangeSetup() at "/setup" in Layout {
  var draft = Draft.of(farm.flock.setup)

  <title>"Setup of {farm.flock.setup.name}"</title>
  <header>
    <hgroup>
      <h1>"Setup of {farm.flock.setup.name}"</h1>
      <p>"The forecast and the deliveries follow any change. Logged pages keep their ages."</p>
    </hgroup>
  </header>
  <form
    class="setup"
    edits={edit @draft}
    key={farm.flock_key}
    on.submit={
      save(farm.flock_id, form)
      form.reset()
      router.push("/")
    }
  >
    <drafts.Autosave name="{farm.flock_key}, setup"/>
    <SetupFields draft={edit @draft}/>
    <SetupFooter label="Save the setup"/>
  </form>
}

fn save(id: Int, change: Edit<Setup>) {
  setup = form_state.typed(change)
  if farm.flock.find_conflict(setup, calendar.today) is some(conflict) {
    fail refusals.explain_conflict(conflict)
  }

  farm.change_flock(id, flock => flock.change_setup(setup))
}
