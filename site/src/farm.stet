// The grower's book, which is kept in the browser, and the flock that she's looking at.
import calls
import json
import storage
import widgets/toasts
import ./calendar
import ./refusals
import ./rules/book { Book, NoSuchFlock }
import ./rules/flock { Flock, Refusal }
import ./rules/outlook { Outlook }
import ./rules/sample_farm
import ./rules/setup { Setup }

pub const book_key = "book"

// Nothing else has a copy of this, so it goes in the area that outlasts a crash.
live saved = storage.slot(book_key, Book(), area: :unsent)

// The sample stands in while the book is empty. It's never saved, so it can't mix with real flocks.
var sample = sample_farm.sample_book(calendar.today)

pub live is_unreadable = @saved.is_unreadable
pub live is_sample = @saved.value.flocks.is_empty()
pub live book = if @is_sample { @sample } else { @saved.value }

// Each tab has its own, so that two houses can be open side by side.
live chosen = storage.slot<Int?>("chosen flock", none, area: :session)

pub live flock_id: Int = if @chosen.value is some(id) and @book.flocks.has(id) {
  id
} else {
  @book.current(calendar.today) else panic("the sample has no flocks")
}

// The flock that a tab opens at counts as chosen. Otherwise a pickup or a new flock would move the
// tab to another house, and her next figures would go in the wrong log.
task stay_on_the_flock {
  run while not @is_sample and @chosen.value != @flock_id

  choose_flock(@flock_id)
}

pub live flock: Flock = @book.flocks[@flock_id]
pub live outlook = Outlook.of(@flock, calendar.today)

// The flock's age today, which is negative before it's placed.
pub live age_today = @flock.setup.age_on(calendar.today)

// The last day of the flock that has begun.
pub live latest_age = @age_today.clamp(0, @flock.setup.pickup_age)

// Tells one flock's forms from another's, since the sample's ids are the same as real ones.
pub live flock_key = "{if @is_sample { "sample" } else { "flock" }} {@flock_id}"

pub fn choose_flock(id: Int) { @chosen.set(id) }

pub fn start_flock(setup: Setup) { choose_flock(@saved.change(book => book.add(Flock(setup)))) }

pub fn delete_flock(id: Int) {
  @saved.change(book => book.remove(id))
  if @chosen.value == id { @chosen.set(none) }
}

pub fn replace_book(backup: Book) {
  @saved.change(book => book.restore(backup))
  @chosen.set(none)
}

// Each stored book that can't be read. Before the slot saves over one, it copies it to the key
// "book.unread", or to "book.unread.2" and so on.
pub fn unreadable_books() -> List<Text> {
  var texts = List<Text>()
  for key in Storage.keys(:unsent) {
    text = Storage.get(:unsent, key) else continue
    is_in_place = key == book_key and json.try_decode<Book>(text) is none
    if is_in_place or key.starts_with("{book_key}.unread") { texts.push(text) }
  }

  texts
}

// If the browser wouldn't store the last change, the page already has a notice that says so.
pub fn report_saved(message: Str) {
  if not @saved.has_failed { toasts.show(message, kind: :success) }
}

// Changes the newest saved copy of a flock. A refusal is put into words for the form to show.
pub fn change_flock(id: Int, make_change: pure fn(edit Flock) fails Refusal) {
  {
    if @is_sample {
      @sample.change(id, make_change)
    } else {
      @saved.change(book => book.change(id, make_change))
    }
  } catch error {
    match error {
      Refusal(refusal) => fail refusals.explain(refusal)
      NoSuchFlock(_) => fail calls.invalid("That flock has been deleted.")
    }
  }
}
