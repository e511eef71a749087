// The booked and suggested deliveries, and how each feed's total stands.
import fields
import icons { Icon }
import time { Date }
import extra/data_table
import widgets/toasts
import ../calendar
import ../rules/bins
import ../rules/bookings
import ../rules/feed { Feed, Load, total_pounds }
import ../rules/flock { Flock }
import ../rules/orders { PlannedDay }
import ../rules/outlook { Outlook }
import ../words
import ./booking_form { BookingDialog, Proposal }

table Status | label: Str  | tone: Literal {
  suggested  | "Suggested" | "suggested"
  booked     | "Booked"    | "success"
  set_aside  | "Set aside" | "warning"
}

data Delivery {
  date: Date,
  age: Int,
  status: Status,
  loads: List<Load>,
  room: Int? = none,
  order_by: Date? = none,
}

Delivery is fields.Fields

pub view Deliveries(id: Int, flock: Flock, outlook: Outlook) {
  var proposal: Proposal? = none
  live rows = rows_of(flock, outlook, calendar.today)
  live columns = [
    data_table.column("date", "Arrives", sortable: false),
    data_table.column("age", "Day", sortable: false),
    data_table.column("feeds", "Feed", has_data: false),
    data_table.column("pounds", "Load (lb)", numeric: true, has_data: false),
    data_table.column("room", "Bin space (lb)", sortable: false),
    data_table.column("status", "Status", sortable: false),
    data_table.actions_column("Actions", width: 96),
  ]
  live one_page = data_table.Query { page_size: max(1, @rows.size) }
  live table =
    data_table.table(@rows, row => "{row.date} {row.status.name}", @columns, query: @one_page)

  <section class="panel deliveries">
    <header>
      <hgroup>
        <h2>"Deliveries to come"</h2>
        <p>"Suggestions are resized as you log. A booking stays as you made it."</p>
      </hgroup>
      <div class="row">
        if outlook.plan.first() is some(first) {
          <button on.click={@proposal = Proposal { date: flock.setup.date_at(first.need.age) }}>
            <Icon name={icons.plus}/>"Book a load"
          </button>
        }
        <button
          disabled={outlook.suggestions().is_empty()}
          on.click={copy_order(order_text(flock, outlook))}
        >
          <Icon name={icons.clipboard_list}/>"Copy for the mill"
        </button>
      </div>
    </header>
    <data_table.Table
      table={@table}
      class="in-pane"
      label="Deliveries to come"
      empty="There's no more to order."
    >
      view cell(row, field) {
        match field {
          "date" => <Arrival row={row}/>
          "feeds" => <Loads loads={row.loads}/>
          "pounds" => <strong>{total_pounds(row.loads).with_commas()}</strong>
          "room" => "{row.room?.with_commas() else ""}"
          "status" => <span class="badge {row.status.tone}">{row.status.label}</span>
          "actions" => <Actions id={id} row={row} on.open={@proposal = value}/>
          else => "{@table.cell_text(row, field)}"
        }
      }
    </data_table.Table>
  </section>
  if @proposal is some(opened) {
    <BookingDialog id={id} proposal={opened} on.close={@proposal = none}/>
  }
}

view Actions(id: Int, row: Delivery, on.open: Proposal) {
  day = words.day(row.date)
  proposal = Proposal { date: row.date, loads: row.loads, is_booked: row.status is not :suggested }

  <div class="actions">
    if proposal.is_booked {
      <button
        class="icon small"
        aria-label="Change {day}"
        title="Change or move"
        on.click={on.open(proposal)}
      >
        <Icon name={icons.pencil}/>
      </button>
      <button
        class="icon small"
        aria-label="Cancel {day}"
        title="Cancel"
        on.click={booking_form.cancel(id, row.date)}
      >
        <Icon name={icons.x}/>
      </button>
    } else {
      <button class="small" aria-label="Book {day}" on.click={on.open(proposal)}>"Book"</button>
    }
  </div>
}

view Arrival(row: Delivery) {
  <div>
    {words.day(row.date)}
    if row.order_by is some(day) {
      " " <small class="remark">"Order by {words.day(day)}"</small>
    }
  </div>
}

// A truck that brings just one feed needs no amount beside its name.
view Loads(loads: List<Load>) {
  for i, load in loads key i {
    if i > 0 { " + " <br/> }
    <span class="feed-name feed-{load.feed.name}">
      if loads.size > 1 { {words.loads([load])} } else { {load.feed.label} }
    </span>
  }
}

fn rows_of(flock: Flock, outlook: Outlook, today: Date) -> List<Delivery> {
  set_aside = bookings.set_aside(flock, today).map(it => {
    Delivery {
      date: it.date,
      age: flock.setup.age_on(it.date),
      status: :set_aside,
      loads: it.loads,
    }
  })

  (set_aside + outlook.deliveries().map(planned => row_for(flock, planned))).sorted_by(
    it => it.date
  )
}

fn row_for(flock: Flock, planned: PlannedDay) -> Delivery {
  (setup, age) = (flock.setup, planned.need.age)
  has_deadline = setup.notice > 0 and not planned.is_booked()
  Delivery {
    date: setup.date_at(age),
    age,
    status: if planned.is_booked() { :booked } else { :suggested },
    loads: planned.arriving(),
    room: max(0, setup.bin_space - planned.opening),
    order_by: if has_deadline { setup.last_day_to_order(age) } else { none },
  }
}

fn order_text(flock: Flock, outlook: Outlook) -> Text {
  lines = outlook.suggestions().map(planned => {
    "{words.day(flock.setup.date_at(planned.need.age))}: {words.loads(planned.loads)}"
  })

  "Feed order for {flock.setup.name}\n{lines.join("\n")}"
}

action copy_order(text: Text) {
  skip if running

  if await Clipboard.write(text) {
    toasts.show("The order is copied.", kind: :success)
  } else {
    toasts.show("This browser wouldn't copy it.", kind: :error)
  }
}

pub view FeedTotals(flock: Flock, outlook: Outlook) {
  <section class="panel totals">
    <hgroup><h2>"Feed by feed"</h2><p>"In the order that they're fed."</p></hgroup>
    <ol class="list">
      for feed in Feed.all {
        <li>
          <div>
            <span class="feed-name feed-{feed.name}">{feed.label}</span>
            <small>{span_of(flock.setup.ages_on(feed))}</small>
          </div>
          <div class="amounts">
            <span>"{words.pounds(bins.delivered_of(flock, feed))} delivered"</span>
            if outlook.booked_of(feed) > 0 {
              <small>"{words.pounds(outlook.booked_of(feed))} booked"</small>
            }
            <small>"{words.pounds(outlook.to_order_of(feed))} to order"</small>
          </div>
        </li>
      }
    </ol>
  </section>
}

fn span_of(ages: [Int]) -> Text {
  match ages {
    [] => "Not fed"
    [only] => "Day {only}"
    else => "Days {ages[0]} to {ages[ages.size - 1]}"
  }
}
