import test_tabs { BrowserTab, css, open_tab }
import ../rules/book { Book }
import ../rules/setup { Setup }
import ../pages { figures, open_with, placed_days_ago, ten_day_flock }
import ../rules/day { Day }
import ../rules/examples { book_of, date_of, load_of, monday }
import ../rules/flock { Flock }

with test_tabs

fn restore_from(tab: BrowserTab, contents: [u8]) {
  tab.add_file("backup.json", "application/json", contents)
  tab.type(css("input[type=file]"), "backup.json")
}

test "a backup takes the book to another device" {
  tab = open_with([ten_day_flock()], address: "/flocks")
  tab.click("Download a backup")
  phone = open_tab("/flocks", browser: "phone")
  expect phone.is_disabled("Download a backup")
  restore_from(phone, tab.downloads()[0].body)
  expect phone.is_visible("Restored 1 flock.")
  phone.visit("/")
  tab.visit("/")
  expect figures(phone) == figures(tab) and phone.texts(css("option")) == ["Plain"]
}

test "a backup keeps what was dismissed, and one from before there were dismissals has none" {
  var flock = ten_day_flock()
  flock.record(10, Day { water: 300 })
  tab = open_with([flock])
  tab.click("Dismiss")
  tab.click("Flocks")
  tab.click("Download a backup")
  backup = tab.downloads()[0].body.utf8_lossy()
  is_older = each(false, true)
  older = backup.replace(`,"dismissed":[10]`, "")
  expect not older.contains("dismissed")

  phone = open_tab("/flocks", browser: "phone")
  restore_from(phone, if is_older { older.bytes } else { backup.bytes })
  phone.click("Today")
  expect phone.texts(css("h1")) == ["Plain, day 10 of 20"]
  expect phone.is_visible("Drinking fell 33% short on day 10.") == is_older
}

test "a backup keeps the notice and the bookings, and one from before there were any has neither" {
  var flock = ten_day_flock()
  is_older = each(false, true)
  flock.change_setup(Setup { ..flock.setup, notice: 3 })
  flock.book(date_of(1), load_of(:finisher, 6001), monday)
  tab = open_with([flock], address: "/flocks")
  tab.click("Download a backup")
  backup = tab.downloads()[0].body.utf8_lossy()
  older = backup
    .replace(`,"notice":3`, "")
    .replace(`,"bookings":{"2027-03-02":[{"feed":"finisher","pounds":6001}]}`, "")
  expect not older.contains("notice") and not older.contains("bookings")

  phone = open_tab("/flocks", browser: "phone")
  restore_from(phone, if is_older { older.bytes } else { backup.bytes })
  book = json.decode<Book>(phone.stored(:unsent, "book") else panic("there's no book"))
  expect book.flocks.values() == [if is_older { ten_day_flock() } else { flock }]
}

test "a backup keeps the smallest load, and one from before there was any has 0" {
  flock = Flock(Setup { ..placed_days_ago(2), smallest_load: 6000 })
  tab = open_with([flock], address: "/flocks")
  tab.click("Download a backup")
  backup = tab.downloads()[0].body.utf8_lossy()
  is_older = each(false, true)
  older = backup.replace(`,"smallest_load":6000`, "")
  expect not older.contains("smallest")

  phone = open_tab("/flocks", browser: "phone")
  restore_from(phone, if is_older { older.bytes } else { backup.bytes })
  phone.visit("/setup")
  expect phone.value("Smallest load (lb)") == if is_older { "0" } else { "6000" }
}

test "a book that has flocks is replaced only once that's confirmed" {
  tab = open_with([ten_day_flock()], address: "/flocks")
  other = json.encode(book_of([Flock(placed_days_ago(2, name: "Other"))]))
  restore_from(tab, other.bytes)
  tab.click("Cancel")
  expect tab.texts(css("option")) == ["Plain"]
  restore_from(tab, other.bytes)
  tab.click("Replace")
  expect tab.texts(css("option")) == ["Other"]
}

test "a file that isn't a backup, or that breaks a rule, changes nothing" {
  good = json.encode(book_of([ten_day_flock()]))
  bad = each("hello", `{"name":"something else"}`, good.replace(`"dead":60`, `"dead":9999`))
  tab = open_with([ten_day_flock()], address: "/flocks")
  restore_from(tab, bad.bytes)
  expect tab.is_visible("That file isn't a backup of this book. Nothing was changed.")
  expect tab.texts(css("option")) == ["Plain"]
}

test "a saved book that can't be read is reported, and a backup can take its place" {
  tab = open_tab("/")
  tab.store(:unsent, "book", "\{ damaged")
  tab.reload()
  expect tab.has_text(css(".alert"), "can't be read")
  tab.visit("/flocks")
  restore_from(tab, json.encode(book_of([ten_day_flock()])).bytes)
  tab.reload()
  expect tab.texts(css("option")) == ["Plain"] and tab.count(css(".alert")) == 0
}

// Presses each button that offers an unreadable book, and gives what it downloaded.
fn rescued(tab: BrowserTab) -> List<List<u8>> {
  before = tab.downloads().size
  for label in tab.texts(css(".unreadable button")) { tab.click(label) }
  tab.downloads()[before..].map(file => file.body)
}

test "a book that can't be read downloads as it was stored, even once it has been replaced" {
  broken_rule = json.encode(book_of([ten_day_flock()])).replace(`"dead":60`, `"dead":9999`)
  damaged = each("\{ damaged", "\u{feff} é🐔\r\n\n", "", broken_rule)
  tab = open_tab("/flocks")
  tab.store(:unsent, "book", damaged)
  tab.reload()
  expect rescued(tab) == [damaged.bytes.list()]

  if each(false, true) {
    restore_from(tab, json.encode(book_of([ten_day_flock()])).bytes)
  } else {
    tab.click("Start a flock")
    tab.click("Start the flock")
    tab.click("Flocks")
  }

  expect rescued(tab) == [damaged.bytes.list()]
  tab.reload()
  expect rescued(tab) == [damaged.bytes.list()] and not tab.is_visible("This is a sample farm.")
}

test "a browser that never had an unreadable book is offered none" {
  tab = if each(false, true) {
    open_tab("/flocks")
  } else {
    open_with([ten_day_flock()], address: "/flocks")
  }

  expect tab.is_visible("Backups") and tab.count(css(".unreadable")) == 0
}

test "each book that's damaged is offered, as soon as it happens" {
  tab = open_tab("/flocks")
  backup = json.encode(book_of([ten_day_flock()]))
  tab.store(:unsent, "book", "first")
  restore_from(tab, backup.bytes)
  tab.store(:unsent, "book", "second")
  restore_from(tab, backup.bytes)
  tab.click("Replace")
  tab.store(:unsent, "book", "third")
  expect rescued(tab).map(body => body.utf8_lossy()).sorted() == ["first", "second", "third"]
}

test "a half-written page doesn't turn up in a flock that was restored" {
  tab = open_with([ten_day_flock()])
  tab.type("Dead", "44")
  tab.click("Flocks")
  restore_from(tab, json.encode(book_of([Flock(placed_days_ago(10, name: "Other"))])).bytes)
  tab.click("Replace")
  tab.click("Today")
  expect tab.texts(css("h1")) == ["Other, day 10 of 20"] and tab.value("Dead") == ""
}

test "a backup that the browser couldn't store isn't said to be restored" {
  tab = open_tab("/flocks")
  tab.set_storage_full(true)
  restore_from(tab, json.encode(book_of([ten_day_flock()])).bytes)
  expect tab.is_visible("Your changes couldn't be saved on this device.")
  expect not tab.is_visible("Restored 1 flock.")
}
