import json
import test_tabs { BrowserTab, css, open_tab, role, wait }
import ./pages { open_with, placed_days_ago, ten_day_flock }
import ./rules/book { Book }
import ./rules/flock { Flock, Pickup }
import ./rules/examples { book_of }

with test_tabs

const addresses = ["/", "/feed", "/compare", "/log", "/flocks", "/new", "/setup"]

test "every screen fits a phone" {
  set_time_limit(120s)
  tab = open_tab("/")
  tab.resize(360, 740)
  for address in addresses {
    tab.visit(address)
    expect tab.count(css("h1")) == 1 and not tab.overflows_horizontally(css("html"))
  }
}

test "clicking and typing at random breaks nothing" {
  set_time_limit(120s)
  tab = open_with([ten_day_flock(), Flock(placed_days_ago(40))], address: addresses[each(0..7)])
  tab.run_random_steps(40)
}

test "an address that isn't a screen leads back to today" {
  tab = open_tab("/nowhere")
  tab.click("Go to today's page")
  expect tab.texts(css("h1")) == ["Flock 24, day 31 of 49"]
}

// The screen shows each button and link that can be pressed as [its label].
fn controls(tab: BrowserTab) -> List<Text> {
  labels: List<Text> = tab.screen().split('[').list()[1..].map(rest => "{rest.cut(']').0}")
  labels.filter(label => tab.count(role(:button, label)) == 1)
}

test "no one press of any button changes a flock that's finished" {
  set_time_limit(120s)
  var flock = ten_day_flock()
  flock.close(9, Pickup { weight: 2.00, leftover: 3000 })
  address = each("/", "/log", "/flocks", "/new", "/setup")
  tab = open_with([flock], address: address)
  buttons = controls(tab)
  expect not buttons.is_empty()

  for label in buttons {
    tab.visit(address)
    tab.click(role(:button, label))
    book = json.decode<Book>(tab.stored(:unsent, "book") else panic("there's no book"))
    expect book.flocks.get(1) == flock
  }
}

type Interruption = reload | another_screen | another_flock

test "every form keeps what's typed until it's saved, and has nothing left over after that" {
  set_time_limit(120s)
  (address, field, button) = each(
    ("/", "Dead", "Save day 10"),
    ("/new", "Starter on hand (lb)", "Start the flock"),
    ("/setup", "Starter on hand (lb)", "Save the setup"),
  )
  tab = open_with([ten_day_flock(), Flock(placed_days_ago(15, name: "Other"))], address: address)
  tab.type(field, "777")
  wait(2s)
  match each(Interruption.reload, Interruption.another_screen, Interruption.another_flock) {
    :reload => tab.reload()
    :another_screen => {
      tab.click("Log")
      tab.back()
    }
    :another_flock => {
      tab.type("Flock", "Other")
      tab.type("Flock", "Plain")
    }
  }

  expect tab.value(field) == "777"
  tab.click(button)
  expect (tab.stored(:unsent, "book") else "").contains(":777")
  tab.visit(address)
  expect not tab.has_text(css("main"), "Discard")
}

test "any change that the browser can't store is reported, and never as a success" {
  (address, presses) = each(
    ("/", "Save day 10"),
    ("/?day=9", "Erase, Erase it"),
    ("/new", "Start the flock"),
    ("/flocks", "Replace"),
  )
  tab = open_with([ten_day_flock()], address: address)
  if address == "/flocks" {
    backup = json.encode(book_of([ten_day_flock(), ten_day_flock()]))
    tab.add_file("backup.json", "application/json", backup.bytes)
    tab.type(css("input[type=file]"), "backup.json")
  }

  tab.set_storage_full(true)
  for button in presses.split_text(", ") { tab.click(button) }
  expect tab.is_visible("Your changes couldn't be saved on this device.")
  expect tab.count(css("[data-kind=success]")) == 0
}

test "the keyboard reaches every day of every chart, and stops at each end" {
  address = each("/", "/feed", "/compare")
  tab = open_with([ten_day_flock(), Flock(placed_days_ago(40, name: "Old"))], address: address)
  charts = ["Growth", "Water", "Bin level", "Weight"]
    .map(label => ".chart[aria-label='{label}']")
    .filter(chart => tab.count(css(chart)) == 1)
  expect charts.size == tab.count(css(".chart")) and not charts.is_empty()

  for chart in charts {
    tab.focus(css("{chart} .plot"))
    for _ in 0..12 { tab.press("left") }
    for age in 0..=21 {
      expect tab.texts(css("{chart} figcaption > b")) == ["Day {min(age, 20)}"]
      tab.press("right")
    }
  }
}
