// The Log screen, which has every page of the flock in one table.
import browser
import icons { Icon }
import extra/data_table
import ../farm
import ../layout { Layout }
import ../rules/log_rows { LogRow }
import ../rules/target
import ../words

pub view DailyLog() at "/log" in Layout {
  var query = data_table.Query { page_size: target.max_age + 1 }
  live rows = log_rows.rows_of(farm.flock)
  live columns = [
    data_table.column("age", "Day"),
    data_table.column("date", "Date"),
    data_table.column("dead", "Dead"),
    data_table.column("culled", "Culled"),
    data_table.column("removed", "Removed"),
    data_table.column("live_birds", "Live"),
    data_table.column("water", "Water (gal)"),
    data_table.column("sample", "Sample (lb)"),
    data_table.column("bin_reading", "Bins (lb)"),
    data_table.column("delivered", "Delivered", has_data: false),
    data_table.column("note", "Note", sortable: false, cell_class: "wrap"),
  ]
  live table = data_table.table(
    @rows,
    row => "{row.age}",
    @columns,
    query: @query,
    default_sort: "-age",
    on.query: @query = value,
  )

  <title>"Log of {farm.flock.setup.name}"</title>
  <header>
    <hgroup><h1>"Log of {farm.flock.setup.name}"</h1><p>"Pick a day to correct it."</p></hgroup>
    <button disabled={@rows.is_empty()} on.click={download()}>
      <Icon name={icons.download}/>"Download as CSV"
    </button>
  </header>
  <section class="panel log">
    <data_table.Table
      table={@table}
      label="Daily log"
      empty="No day has been logged yet."
      cards={false}
      class="pin-first"
    >
      view cell(row, field) { <Cell row={row} field={field}/> }
    </data_table.Table>
  </section>
}

view Cell(row: LogRow, field: Str) {
  match field {
    "age" => <a class="row-link" href="/?day={row.age}" aria-label="Open day {row.age}">
      "{row.age}"
    </a>
    "date" => "{words.day(row.date)}"
    "dead" => "{number(row.dead)}"
    "culled" => "{number(row.culled)}"
    "removed" => "{number(row.removed)}"
    "live_birds" => "{number(row.live_birds)}"
    "water" => {
      if row.is_drop { <span class="badge danger">"Drop"</span> " " }
      "{number(row.water)}"
    }
    "sample" => "{row.sample?.text() else ""}"
    "bin_reading" => "{number(row.bin_reading)}"
    "delivered" => {
      for i, load in row.loads key i {
        <div class="feed-name feed-{load.feed.name}">{words.loads([load])}</div>
      }
    }
    else => "{row.note}"
  }
}

fn number(amount: Int?) -> Text { amount?.with_commas() else "" }

fn download() {
  Files.download(File([log_rows.spreadsheet(farm.flock)], "{farm.flock.setup.name}.csv"))
}
