// Booking a load with the mill, and changing, moving or canceling a booking.
import calls { Edit }
import editing { Draft }
import form_state
import time { Date }
import widgets/dialog
import ../calendar
import ../farm
import ../rules/entry { BookingEntry }
import ../rules/feed { Load }
import ../words
import ./feed_fields { FeedFields }

// What the form opens with. `is_booked` says that it's for the booking that's on that date already.
pub data Proposal { date: Date, loads: List<Load> = [], is_booked: Bool = false }

pub view BookingDialog(id: Int, proposal: Proposal, on.close) {
  var draft = Draft.of(latest_entry(proposal))

  title = if proposal.is_booked { "Change the booking" } else { "Book a load" }

  <dialog.Dialog aria-label={title} on.close={on.close()}>
    <form
      edits={edit @draft}
      key={proposal.date}
      on.submit={
        save(id, proposal, form)
        on.close()
      }
    >
      <hgroup>
        <h2>{title}</h2>
        <p>"Enter what you've ordered, in pounds. This doesn't tell the mill."</p>
      </hgroup>
      <label>"Arrives on" <input type="date" value={edit @draft.date}/></label>
      <FeedFields
        starter={edit @draft.starter}
        grower={edit @draft.grower}
        finisher={edit @draft.finisher}
        withdrawal={edit @draft.withdrawal}
      />
      <footer>
        <button type="button" class="ghost" on.click={on.close()}>"Close"</button>
        <button class="primary">"Save the booking"</button>
      </footer>
    </form>
  </dialog.Dialog>
}

// The form follows a booking that another tab changes.
fn latest_entry(proposal: Proposal) -> BookingEntry {
  if proposal.is_booked and farm.flock.bookings.get(proposal.date) is some(loads) {
    return BookingEntry.of(proposal.date, loads)
  }

  BookingEntry.of(proposal.date, proposal.loads)
}

fn save(id: Int, proposal: Proposal, change: Edit<BookingEntry>) {
  (booking, today) = (form_state.typed(change), calendar.today)
  replacing: Date? = if proposal.is_booked { proposal.date } else { none }
  farm.change_flock(
    id,
    flock => flock.book(booking.date, booking.loads(), today, replacing: replacing),
  )
  farm.report_saved("The load is booked for {words.day(booking.date)}.")
}

pub action cancel(id: Int, date: Date) {
  skip if running

  if await dialog.confirm(
    "Cancel the booking for {words.day(date)}?",
    detail: "This doesn't tell the mill.",
    accept: "Cancel it",
    decline: "Keep it",
    is_destructive: true,
  ) {
    farm.change_flock(id, flock => flock.cancel_booking(date))
  }
}
