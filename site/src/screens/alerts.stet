// What needs her attention today. The rules decide when and why, and these put it into words.
import icons { Drawing, Icon }
import ../calendar
import ../refusals
import ../rules/appetite { Disagreement }
import ../rules/bookings
import ../rules/early_feed
import ../rules/feed_warnings { DryCause, FeedWarnings, Leftover, MedicatedFeed, Shortage }
import ../rules/flock { Flock }
import ../rules/orders { MadeUpLoad }
import ../rules/outlook { Outlook, Overflow }
import ../rules/target { Age }
import ../rules/water
import ../words

pub view PickupAlert(flock: Flock, age_today: Int) {
  if flock.is_due_for_pickup(age_today) {
    <Alert
      tone="warning"
      icon={icons.truck}
      title="The planned pickup has come, and no more feed is planned."
    >
      "Record the pickup. If the birds are staying longer, move it in Setup."
    </Alert>
  }
}

pub view WaterAlert(flock: Flock, on.dismiss) {
  drop = water.current_drop(flock) else return

  <Alert
    tone="danger"
    icon={icons.droplets}
    title="Drinking fell {drop.percent}% short on day {drop.age}."
  >
    "They drank {words.gallons(drop.gallons)}, where about {words.gallons(drop.expected)} was expected. "
    "Check the lines and the pressure, then look for sick birds. "
    <button class="small" on.click={on.dismiss()}>"Dismiss"</button>
  </Alert>
}

pub view UnsavedAlert(ages: List<Int>) {
  if ages.is_empty() { return }

  pages = if ages.size == 1 { "Day {ages[0]} has" } else { "{ages.size} earlier days have" }

  <Alert tone="warning" icon={icons.pencil} title="{pages} unsaved changes.">
    "They count for nothing until they're saved. "
    for age in ages { <DayLink age={age}/> " " }
  </Alert>
}

pub view OrderAlert(flock: Flock, outlook: Outlook, age_today: Int) {
  notice = flock.setup.notice
  loads = feed_warnings.order_due_today(flock, outlook, age_today)

  if loads.is_empty() { return }

  <Alert tone="reminder" icon={icons.phone} title="Order {words.loads(loads)} today.">
    "It's for {date_of(flock, age_today + notice)}, "
    "and the mill wants {notice.with_noun("day", "days")} of notice. Then book it on Feed."
  </Alert>
}

pub view FeedAlerts(flock: Flock, outlook: Outlook, age_today: Int) {
  live found = FeedWarnings.of(flock, outlook, age_today)

  if @found.shortage is some(shortage) { <ShortageAlert flock={flock} shortage={shortage}/> }
  if @found.disagreement is some(off) { <DisagreementAlert off={off}/> }
  <SetAsideAlerts flock={flock}/>
  <EarlyFeedAlerts flock={flock} outlook={outlook} age_today={age_today}/>

  // An overfull log takes the place of the three below, since their pounds rest on its level.
  if @found.overfull_day is some(age) { <OverfullAlert age={age}/> }
  for overflow in @found.overflows key overflow.age {
    <OverflowAlert flock={flock} overflow={overflow}/>
  }
  if @found.medicated is some(late) { <MedicatedFeedAlert flock={flock} late={late}/> }
  if @found.leftover is some(left) { <LeftoverAlert flock={flock} left={left}/> }
}

view ShortageAlert(flock: Flock, shortage: Shortage) {
  match shortage {
    :empty_now => <Alert
      tone="danger"
      icon={icons.triangle_alert}
      title="By the book, the bins are empty."
    >
      "If they are, call the mill now. If they aren't, log any missing delivery or today's bin "
      "level before you order."
    </Alert>
    :runs_dry(age, is_inside_notice, cause) => <Alert
      tone="danger"
      icon={icons.triangle_alert}
      title="The bins will run dry on {date_of(flock, age)}."
    >
      if is_inside_notice { "That's inside the mill's notice, so call the mill now. " }
      {advice_for(flock, cause)}
    </Alert>
  }
}

fn advice_for(flock: Flock, cause: DryCause) -> Text {
  match cause {
    :too_little_starter =>
      "The feed on hand won't last until the mill's first day. Have Starter brought beforehand, "
        + "and enter it in Setup as Starter on hand."
    :smallest_load(last_chance, has_suggestion) => {
      "The mill's smallest load is too much for {date_of(flock, last_chance)}. Check the bins, "
        + "and ask the mill for a short load that day."
        + if has_suggestion { " That's on top of what's suggested." } else { "" }
    }
    :notice => ""
    :bookings =>
      "No suggestion can cover it around what's booked. Check the bins, and change a booking or "
        + "ask for an extra delivery."
    :mill_days =>
      "The mill's usual days can't cover it. Check the bins, and ask for an extra delivery."
  }
}

view DisagreementAlert(off: Disagreement) {
  <Alert
    tone="warning"
    icon={icons.triangle_alert}
    title="The bin levels of days {off.first} and {off.last} are {words.pounds(off.pounds)} off the log."
  >
    "Check the levels, and look for a missing or doubled delivery. "
    <DayLink age={off.first}/> " " <DayLink age={off.last}/>
  </Alert>
}

view SetAsideAlerts(flock: Flock) {
  for booking in bookings.set_aside(flock, calendar.today) key booking.date {
    may_have_come = booking.may_have_come()
    state = if may_have_come { "hasn't been logged" } else { "is set aside" }

    <Alert
      tone="warning"
      icon={icons.calendar_x}
      title="The load booked for {words.day(booking.date)} {state}."
    >
      "{refusals.why_not(booking.why)} The plan doesn't count its {words.loads(booking.loads)}. "
      if may_have_come {
        "If it came that day, log it. Otherwise move or cancel it on Feed. "
        <DayLink age={flock.setup.age_on(booking.date)}/>
      } else {
        "Change or cancel it on Feed."
      }
    </Alert>
  }
}

view EarlyFeedAlerts(flock: Flock, outlook: Outlook, age_today: Int) {
  for early in early_feed.find_all(flock, outlook, age_today) key early.feed {
    why =
      "The birds are forecast to eat it more than {early_feed.days_allowed} days before it's due. "

    if early.first_logged is some(age) {
      <Alert
        tone="warning"
        icon={icons.triangle_alert}
        title="{early.feed.label} was first logged on day {age}, and will be eaten too early."
      >
        "{why}If that was a slip, correct the page for day {age}. "
        <DayLink age={age}/>
      </Alert>
    }
    if early.booked is some(age) {
      <Alert
        tone="warning"
        icon={icons.triangle_alert}
        title="The {early.feed.label} booked for {date_of(flock, age)} will be eaten too early."
      >
        "{why}{change_booking(flock, age)}"
      </Alert>
    }
  }
}

view OverfullAlert(age: Int) {
  <Alert
    tone="danger"
    icon={icons.triangle_alert}
    title="By the book, the bins had more than they hold on day {age}."
  >
    "The plan may be short of feed. Check the deliveries in the log, or log today's bin level."
  </Alert>
}

view OverflowAlert(flock: Flock, overflow: Overflow) {
  <Alert
    tone="warning"
    icon={icons.truck}
    title="The load booked for {date_of(flock, overflow.age)} is {words.pounds(overflow.pounds)} too big."
  >
    "It won't fit the space that's expected that morning. {change_booking(flock, overflow.age)}"
  </Alert>
}

view MedicatedFeedAlert(flock: Flock, late: MedicatedFeed) {
  <Alert
    tone="warning"
    icon={icons.triangle_alert}
    title="About {words.pounds(late.pounds)} of earlier feed will run into the withdrawal days."
  >
    if late.booking is some(age) {
      "That counts what's booked, and it may be medicated. {change_booking(flock, age)}"
    } else {
      "It's already in the bins, and isn't logged as Withdrawal. If it's medicated, call your company."
    }
  </Alert>
}

view LeftoverAlert(flock: Flock, left: Leftover) {
  <Alert
    tone="warning"
    icon={icons.wheat}
    title="About {words.pounds(left.pounds)} of feed will be left over."
  >
    match left.cause {
      :smallest_load(load) => {
        "That's because of the mill's smallest load. "
        {ask_for_short_load(flock, load)}
      }
      :booking(age, made_up) => {
        "That counts what's booked. {change_booking(flock, age)}"
        if made_up is some(load) {
          " The mill's smallest load adds to it. {ask_for_short_load(flock, load)}"
        }
      }
      :already_in_bins => {
        "There's more in the bins than the birds will eat by pickup. "
        "Cancel anything that's on order."
      }
    }
  </Alert>
}

fn date_of(flock: Flock, age: Age) -> Text { words.day(flock.setup.date_at(age)) }

fn change_booking(flock: Flock, age: Age) -> Text {
  "Call the mill, and change the booking for {date_of(flock, age)}."
}

fn ask_for_short_load(flock: Flock, load: MadeUpLoad) -> Text {
  "The birds need only {words.pounds(load.needed)} of the load for {date_of(flock, load.age)}, "
    + "so ask the mill for a short load."
}

// On a phone, the day's page is out of sight below the alerts.
view DayLink(age: Int) {
  <a class="button small" href="/?day={age}#day-page">"Open day {age}"</a>
}

view Alert(tone: Literal, icon: Drawing, title: Str, children: view()) {
  <div class="notice {tone}" role="status">
    <Icon name={icon}/>
    <p><strong>{title}</strong> " " children()</p>
  </div>
}
