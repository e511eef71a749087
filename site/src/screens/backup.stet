// Saves the whole book to a file, and reads one back. A book that can't be read is saved as it is.
import browser
import icons { Icon }
import json
import storage
import uploads
import widgets/dialog
import widgets/toasts
import ../calendar
import ../farm
import ../rules/book { Book }

// A backup that has been read, until she says whether it should replace her book.
var waiting: Book? = none

pub view BackupPanel() {
  <section class="panel">
    <header>
      <hgroup>
        <h2>"Backups"</h2>
        <p>
          "Your book is kept only in this browser. A backup keeps it safe, or moves it to another device."
        </p>
      </hgroup>
      <div class="row">
        <button disabled={farm.is_sample} on.click={download()}>
          <Icon name={icons.download}/>"Download a backup"
        </button>
        <uploads.FileButton
          accept=".json"
          multiple={false}
          on.files={for file in value { open_backup(file) }}
        >
          <Icon name={icons.upload}/>"Restore a backup"
        </uploads.FileButton>
      </div>
    </header>
  </section>
  if @waiting is some(backup) { <ReplaceDialog backup={backup}/> }
}

fn download() {
  Files.download(File([json.encode(farm.book)], "daily-book-{calendar.today}.json"))
}

pub view UnreadablePanel() {
  var texts = farm.unreadable_books()
  live other_tabs =
    storage.watch(farm.book_key, on.outside_change: @texts = farm.unreadable_books())

  if @texts.is_empty() { return }
  <section class="panel unreadable">
    <header>
      <hgroup>
        <h2>"{if @texts.size == 1 { "A book" } else { "Books" }} that can't be read"</h2>
        <p>"A download has just what this browser stored, in case someone can mend it."</p>
      </hgroup>
      <div class="row">
        for i, text in @texts key i {
          name = if @texts.size == 1 { "the unreadable book" } else { "unreadable book {i + 1}" }
          <button on.click={Files.download(File([text], "daily-book-unreadable-{i + 1}.txt"))}>
            <Icon name={icons.download}/>"Download {name}"
          </button>
        }
      </div>
    </header>
  </section>
}

action open_backup(file: File) {
  skip if running

  backup = read_backup(await Files.read_text(file)) else {
    toasts.show("That file isn't a backup of this book. Nothing was changed.", kind: :error)
    return
  }

  if farm.is_sample { restore(backup) } else { @waiting = backup }
}

// Any JSON object would read as an empty book, and restoring that would erase hers.
fn read_backup(text: Text?) -> Book? {
  backup = try json.try_decode<Book>(try text)
  if backup.flocks.is_empty() { none } else { backup }
}

// dialog.confirm won't do here. The file button replaces its field after each choice, which
// confirm takes to mean that the page has moved on, and so it declines.
view ReplaceDialog(backup: Book) {
  <dialog.AlertDialog class="confirm" aria-label="Replace your book?" on.close={@waiting = none}>
    <h2>"Replace your book?"</h2>
    <p>"The {flocks_in(farm.book)} here will be replaced by the backup's {flocks_in(backup)}."</p>
    <div class="confirm-buttons">
      <button type="button" on.click={@waiting = none}>"Cancel"</button>
      <button type="button" class="danger" on.click={restore(backup)}>"Replace"</button>
    </div>
  </dialog.AlertDialog>
}

fn restore(backup: Book) {
  farm.replace_book(backup)
  farm.report_saved("Restored {flocks_in(backup)}.")
  @waiting = none
}

fn flocks_in(book: Book) -> Text { book.flocks.size.with_noun("flock", "flocks") }
