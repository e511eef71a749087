// The suggested deliveries, and how each feed's total stands.
import fields
import icons { Icon }
import extra/data_table
import widgets/toasts
import ../rules/bins
import ../rules/feed { Feed, Load }
import ../rules/flock { Flock }
import ../rules/orders { PlannedDay }
import ../rules/outlook { Outlook }
import ../rules/target
import ../words

data Delivery { age: Int, day: Text, loads: List<Load>, pounds: Int, room: Int, order_by: Text? }
Delivery is fields.Fields

const one_page = data_table.Query { page_size: target.max_age }

pub view Deliveries(flock: Flock, outlook: Outlook) {
  live rows = outlook.deliveries().map(planned => row_for(flock, planned))
  live columns = [
    data_table.column("day", "Arrives", sortable: false),
    data_table.column("age", "Day", sortable: false),
    data_table.column("feeds", "Feed", has_data: false),
    data_table.column("pounds", "Order (lb)", sortable: false),
    data_table.column("room", "Bin space (lb)", sortable: false),
  ]
  live table = data_table.table(@rows, row => "{row.age}", @columns, query: one_page)

  <section class="panel deliveries">
    <header>
      <hgroup>
        <h2>"Suggested deliveries"</h2>
        <p>"Each fits the space that's expected that morning. They're resized as you log."</p>
      </hgroup>
      <button disabled={@rows.is_empty()} on.click={copy_order(order_text(flock, @rows))}>
        <Icon name={icons.clipboard_list}/>"Copy for the mill"
      </button>
    </header>
    <data_table.Table table={@table} label="Suggested deliveries" empty="There's no more to order.">
      view cell(row, field) {
        match field {
          "day" => <Arrival row={row}/>
          "feeds" => <Loads loads={row.loads}/>
          "pounds" => <strong>{row.pounds.with_commas()}</strong>
          "room" => "{row.room.with_commas()}"
          else => "{@table.cell_text(row, field)}"
        }
      }
    </data_table.Table>
  </section>
}

view Arrival(row: Delivery) {
  <div>
    {row.day}
    if row.order_by is some(day) { " " <small class="remark">"Order by {day}"</small> }
  </div>
}

// A truck that brings just one feed needs no amount beside its name.
view Loads(loads: List<Load>) {
  for i, load in loads key i {
    if i > 0 { " + " }
    <span class="feed-name feed-{load.feed.name}">
      if loads.size > 1 { {words.loads([load])} } else { {load.feed.label} }
    </span>
  }
}

fn row_for(flock: Flock, planned: PlannedDay) -> Delivery {
  last_day = flock.setup.last_day_to_order(planned.need.age)
  Delivery {
    age: planned.need.age,
    day: words.day(flock.setup.date_at(planned.need.age)),
    loads: planned.loads,
    pounds: planned.delivered(),
    room: flock.setup.bin_space - planned.opening,
    order_by: if flock.setup.notice > 0 { words.day(last_day) } else { none },
  }
}

fn order_text(flock: Flock, rows: [Delivery]) -> Text {
  lines = rows.map(row => "{row.day}: {words.loads(row.loads)}")
  "Feed order for {flock.setup.name}\n{lines.join("\n")}"
}

action copy_order(text: Text) {
  skip if running

  if await Clipboard.write(text) {
    toasts.show("The order is copied.", kind: :success)
  } else {
    toasts.show("This browser wouldn't copy it.", kind: :error)
  }
}

pub view FeedTotals(flock: Flock, outlook: Outlook) {
  <section class="panel totals">
    <hgroup><h2>"Feed by feed"</h2><p>"In the order that they're fed."</p></hgroup>
    <ol class="list">
      for feed in Feed.all {
        <li>
          <div>
            <span class="feed-name feed-{feed.name}">{feed.label}</span>
            <small>{span_of(flock.setup.ages_on(feed))}</small>
          </div>
          <div class="amounts">
            <span>"{words.pounds(bins.delivered_of(flock, feed))} delivered"</span>
            <small>"{words.pounds(outlook.to_order_of(feed))} to order"</small>
          </div>
        </li>
      }
    </ol>
  </section>
}

fn span_of(ages: [Int]) -> Text {
  match ages {
    [] => "Not fed"
    [only] => "Day {only}"
    else => "Days {ages[0]} to {ages[ages.size - 1]}"
  }
}
