// What needs her attention today.
import icons { Drawing, Icon }
import ../calendar
import ../refusals
import ../rules/appetite
import ../rules/bookings
import ../rules/early_feed
import ../rules/flock { Flock }
import ../rules/orders { MadeUpLoad }
import ../rules/outlook { Outlook }
import ../rules/target { Age }
import ../rules/water
import ../words

pub view PickupAlert(flock: Flock, age: Int) {
  if flock.pickup is none and age >= flock.setup.pickup_age {
    <Alert
      tone="warning"
      icon={icons.truck}
      title="The planned pickup has come, and no more feed is planned."
    >
      "Record the pickup. If the birds are staying longer, move it in Setup."
    </Alert>
  }
}

pub view WaterAlert(flock: Flock, on.dismiss) {
  drop = water.current_drop(flock) else return

  <Alert
    tone="danger"
    icon={icons.droplets}
    title="Drinking fell {drop.percent}% short on day {drop.age}."
  >
    "They drank {words.gallons(drop.gallons)}, where about {words.gallons(drop.expected)} was expected. "
    "Check the lines and the pressure, then look for sick birds. "
    <button class="small" on.click={on.dismiss()}>"Dismiss"</button>
  </Alert>
}

pub view UnsavedAlert(ages: List<Int>) {
  if ages.is_empty() { return }

  pages = if ages.size == 1 { "Day {ages[0]} has" } else { "{ages.size} earlier days have" }

  <Alert tone="warning" icon={icons.pencil} title="{pages} unsaved changes.">
    "They count for nothing until they're saved. "
    for age in ages { <DayLink age={age}/> " " }
  </Alert>
}

pub view OrderAlert(flock: Flock, outlook: Outlook, age_today: Int) {
  notice = flock.setup.notice
  loads = outlook.loads_on(age_today + notice)

  if notice == 0 or loads.is_empty() { return }

  <Alert tone="reminder" icon={icons.phone} title="Order {words.loads(loads)} today.">
    "It's for {date_of(flock, age_today + notice)}, "
    "and the mill wants {notice.with_noun("day", "days")} of notice. Then book it on Feed."
  </Alert>
}

pub view FeedAlerts(flock: Flock, outlook: Outlook, age_today: Int) {
  if outlook.has_run_out(flock) {
    <Alert tone="danger" icon={icons.triangle_alert} title="By the book, the bins are empty.">
      "If they are, call the mill now. If they aren't, log any missing delivery or today's bin "
      "level before you order."
    </Alert>
  } else if outlook.first_dry_day() is some(age) {
    <Alert
      tone="danger"
      icon={icons.triangle_alert}
      title="The bins will run dry on {date_of(flock, age)}."
    >
      if outlook.runs_dry_inside_notice() {
        "That's inside the mill's notice, so call the mill now. "
      }
      if age_today < 0 and outlook.runs_dry_before_mill_day() {
        "The feed on hand won't last until the mill's first day. Have Starter brought beforehand, "
        "and enter it in Setup as Starter on hand."
      } else if outlook.day_for_short_load(flock) is some(last_chance) {
        "The mill's smallest load is too much for {date_of(flock, last_chance)}. Check the bins, "
        "and ask the mill for a short load that day."
        if not outlook.loads_on(last_chance).is_empty() { " That's on top of what's suggested." }
      } else if not outlook.runs_dry_inside_notice() {
        if outlook.last_booking() is none {
          "The mill's usual days can't cover it. Check the bins, and ask for an extra delivery."
        } else {
          "No suggestion can cover it around what's booked. Check the bins, and change a booking or "
          "ask for an extra delivery."
        }
      }
    </Alert>
  }
  <DisagreementAlert flock={flock}/>
  <SetAsideAlerts flock={flock}/>
  <EarlyFeedAlerts flock={flock} outlook={outlook} age_today={age_today}/>
  if outlook.overfull_day(flock) is some(age) {
    <Alert
      tone="danger"
      icon={icons.triangle_alert}
      title="By the book, the bins had more than they hold on day {age}."
    >
      "The plan may be short of feed. Check the deliveries in the log, or log today's bin level."
    </Alert>
  } else {
    <SurplusAlerts flock={flock} outlook={outlook}/>
  }
}

view DisagreementAlert(flock: Flock) {
  if flock.pickup is not none { return }

  off = appetite.disagreement_by(flock, flock.setup.pickup_age) else return

  <Alert
    tone="warning"
    icon={icons.triangle_alert}
    title="The bin levels of days {off.first} and {off.last} are {words.pounds(off.pounds)} off the log."
  >
    "Check the levels, and look for a missing or doubled delivery. "
    <DayLink age={off.first}/> " " <DayLink age={off.last}/>
  </Alert>
}

view SetAsideAlerts(flock: Flock) {
  for booking in bookings.set_aside(flock, calendar.today) key booking.date {
    may_have_come = booking.why is :gone_by | :has_bin_level
    state = if may_have_come { "hasn't been logged" } else { "is set aside" }

    <Alert
      tone="warning"
      icon={icons.calendar_x}
      title="The load booked for {words.day(booking.date)} {state}."
    >
      "{refusals.why_not(booking.why)} The plan doesn't count its {words.loads(booking.loads)}. "
      if may_have_come {
        "If it came that day, log it. Otherwise move or cancel it on Feed. "
        <DayLink age={flock.setup.age_on(booking.date)}/>
      } else {
        "Change or cancel it on Feed."
      }
    </Alert>
  }
}

view EarlyFeedAlerts(flock: Flock, outlook: Outlook, age_today: Int) {
  for early in early_feed.find_all(flock, outlook, age_today) key early.feed {
    why =
      "The birds are forecast to eat it more than {early_feed.days_allowed} days before it's due. "

    if early.first_logged is some(age) {
      <Alert
        tone="warning"
        icon={icons.triangle_alert}
        title="{early.feed.label} was first logged on day {age}, and will be eaten too early."
      >
        "{why}If that was a slip, correct the page for day {age}. "
        <DayLink age={age}/>
      </Alert>
    }
    if early.booked is some(age) {
      <Alert
        tone="warning"
        icon={icons.triangle_alert}
        title="The {early.feed.label} booked for {date_of(flock, age)} will be eaten too early."
      >
        "{why}{change_booking(flock, age)}"
      </Alert>
    }
  }
}

fn date_of(flock: Flock, age: Age) -> Text { words.day(flock.setup.date_at(age)) }

fn change_booking(flock: Flock, age: Age) -> Text {
  "Call the mill, and change the booking for {date_of(flock, age)}."
}

fn ask_for_short_load(flock: Flock, load: MadeUpLoad) -> Text {
  "The birds need only {words.pounds(load.needed)} of the load for {date_of(flock, load.age)}, "
    + "so ask the mill for a short load."
}

// On a phone, the day's page is out of sight below the alerts.
view DayLink(age: Int) {
  <a class="button small" href="/?day={age}#day-page">"Open day {age}"</a>
}

view SurplusAlerts(flock: Flock, outlook: Outlook) {
  late = outlook.late_for_withdrawal(flock)

  for overflow in outlook.overflows(flock.setup.bin_space) key overflow.age {
    <Alert
      tone="warning"
      icon={icons.truck}
      title="The load booked for {date_of(flock, overflow.age)} is {words.pounds(overflow.pounds)} too big."
    >
      "It won't fit the space that's expected that morning. {change_booking(flock, overflow.age)}"
    </Alert>
  }
  if late > 0 {
    <Alert
      tone="warning"
      icon={icons.triangle_alert}
      title="About {words.pounds(late)} of earlier feed will run into the withdrawal days."
    >
      if outlook.last_booking_of_earlier_feed() is some(age) {
        "That counts what's booked, and it may be medicated. {change_booking(flock, age)}"
      } else {
        "It's already in the bins, and isn't logged as Withdrawal. If it's medicated, call your company."
      }
    </Alert>
  }
  if outlook.feeding_day is not none and outlook.leftover() >= orders.order_step {
    <Alert
      tone="warning"
      icon={icons.wheat}
      title="About {words.pounds(outlook.leftover())} of feed will be left over."
    >
      made_up = orders.made_up_load(outlook.plan)
      if made_up is some(load) and outlook.leftover() - load.spare < orders.order_step {
        "That's because of the mill's smallest load. {ask_for_short_load(flock, load)}"
      } else if outlook.last_booking() is some(age) {
        "That counts what's booked. {change_booking(flock, age)}"
        if made_up is some(load) {
          " The mill's smallest load adds to it. {ask_for_short_load(flock, load)}"
        }
      } else {
        "There's more in the bins than the birds will eat by pickup. Cancel anything that's on order."
      }
    </Alert>
  }
}

view Alert(tone: Literal, icon: Drawing, title: Str, children: view()) {
  <div class="notice {tone}" role="status">
    <Icon name={icon}/>
    <p><strong>{title}</strong> " " children()</p>
  </div>
}
