import test_tabs { css, open_tab }
import ./pages { open_with, placed_days_ago, ten_day_flock }
import ./rules/flock { Flock }

with test_tabs

const addresses = ["/", "/feed", "/compare", "/log", "/flocks", "/new", "/setup"]

test "every screen fits a phone" {
  set_time_limit(120s)
  tab = open_tab("/")
  tab.resize(360, 740)
  for address in addresses {
    tab.visit(address)
    expect tab.count(css("h1")) == 1 and not tab.overflows_horizontally(css("html"))
  }
}

test "clicking and typing at random breaks nothing" {
  set_time_limit(120s)
  tab = open_with([ten_day_flock(), Flock(placed_days_ago(40))], address: addresses[each(0..7)])
  tab.run_random_steps(40)
}

test "an address that isn't a screen leads back to today" {
  tab = open_tab("/nowhere")
  tab.click("Go to today's page")
  expect tab.texts(css("h1")) == ["Flock 24, day 31 of 49"]
}
