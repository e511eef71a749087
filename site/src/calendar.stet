// Today's date where the grower is. It moves on at midnight, since the page may be left open.
import locale
import time { Date }

pub var today = local_date()

fn local_date() -> Date { locale.local_date(Clock.now()) else time.date(Clock.now()) }

task follow_the_clock {
  loop {
    await sleep(30s)
    @today = local_date()
  }
}
