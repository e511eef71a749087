import json
import test_tabs { BrowserTab, css, open_tab, wait }
import ../pages { figures, open_with, placed_days_ago, rows, ten_day_flock }
import ../rules/book { Book }
import ../rules/flock { Pickup }

with test_tabs

fn open_three(address: Str) -> BrowserTab {
  var winter = Flock(placed_days_ago(60, name: "Winter"))
  winter.close(19, Pickup { weight: 2.90, leftover: 1500 })
  open_with([winter, Flock(placed_days_ago(3, name: "House 2")), ten_day_flock()], address: address)
}

test "the flocks are listed newest first, and one that's opened stays open" {
  tab = open_three("/flocks")
  expect rows(tab, ".flocks", 6) == [
    "House 2 | Feb 26, 2027 | 10,000 | day 3 of 20 |  | ",
    "Plain | Feb 19, 2027 | 10,000 | day 10 of 20 |  | ",
    "Winter | Dec 31, 2026 | 10,000 | picked up on day 19 | 1,500 lb | ",
  ]
  tab.click(css(".flocks button", text: "Winter"))
  tab.reload()
  expect tab.texts(css("h1")) == ["Winter, picked up on day 19"]
}

test "what's typed for one house doesn't follow her to another" {
  tab = open_three("/?day=3")
  tab.type("Dead", "7")
  tab.type("Flock", "Plain")
  expect tab.value("Dead") == ""
  tab.type("Dead", "5")
  tab.click("Save day 3")
  expect figures(tab)[0].starts_with("Live birds | 8,995")
  tab.type("Flock", "House 2")
  expect tab.value("Dead") == "7" and figures(tab)[0].starts_with("Live birds | 10,000")
}

test "a flock is deleted only once that's confirmed, and a tab that had it open moves on" {
  tab = open_three("/flocks")
  other = open_tab("/")
  tab.click("Delete House 2")
  tab.click("Cancel")
  expect other.texts(css("h1")) == ["House 2, day 3 of 20"]
  tab.click("Delete House 2")
  tab.click(css("dialog button", text: "Delete"))
  expect tab.texts(css("option")) == ["Plain", "Winter"]
  expect other.texts(css("h1")) == ["Plain, day 10 of 20"]
}

test "deleting the last flock brings back the sample" {
  tab = open_with([ten_day_flock()], address: "/flocks")
  tab.click("Delete Plain")
  tab.click(css("dialog button", text: "Delete"))
  expect tab.is_visible("This is a sample farm.")
  tab.click("Today")
  expect tab.texts(css("h1")) == ["Flock 24, day 31 of 49"]
}

type Event = close_it | reopen_another | start_another | move_it_back | next_day

test "whatever happens to the book, a tab stays on its flock until she picks another" {
  set_time_limit(120s)
  events = (Event.all.map(event => [event].list()) + [Event.all.reversed()])[each(0..6)]
  var newer = Flock(placed_days_ago(4, name: "Newer"))
  newer.close(3, Pickup { weight: 1.30, leftover: 0 })
  others = [Flock(placed_days_ago(12, name: "Older")), Flock(placed_days_ago(-1, name: "Due"))]
  tab = open_with([ten_day_flock(), newer] + others)
  other = open_tab("/")

  for event in events {
    match event {
      :close_it => if tab.is_visible("Record pickup") {
        tab.click("Record pickup")
        tab.type("Average weight (lb)", "2.2")
        tab.type("Feed left in the bins (lb)", "0")
        tab.click("Close the flock")
      }
      :reopen_another => {
        var book = json.decode<Book>(other.stored(:unsent, "book") else panic("there's no book"))
        book.change(2, flock => flock.reopen())
        other.store(:unsent, "book", json.encode(book))
      }
      :start_another => {
        other.visit("/new")
        other.type("Name", "Next")
        other.click("Start the flock")
      }
      :move_it_back => {
        tab.click("Setup")
        tab.type("Placed on", "2027-02-15")
        tab.click("Save the setup")
      }
      :next_day => wait(24h)
    }

    expect tab.texts(css("h1"))[0].starts_with("Plain,")
  }
}
