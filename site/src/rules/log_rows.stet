// A flock's log as rows, for the table and for a spreadsheet.
import csv
import fields
import time { Date }
import ./entry
import ./feed { Feed, Load }
import ./flock { Flock }
import ./target { Hundredths }
import ./water

pub data LogRow {
  age: Int,
  date: Date,
  dead: Int,
  culled: Int,
  removed: Int,
  live_birds: Int,
  water: Int?,
  is_drop: Bool,
  sample: Hundredths?,
  loads: List<Load>,
  bin_reading: Int?,
  note: Text,
}

pub LogRow is fields.Fields

pub fn rows_of(flock: Flock) -> List<LogRow> {
  var rows = List<LogRow>()
  for age, page in flock.days {
    day = page else continue
    rows.push(LogRow {
      age,
      date: flock.setup.date_at(age),
      dead: day.dead,
      culled: day.culled,
      removed: day.removed,
      live_birds: flock.live_at(age),
      water: day.water,
      is_drop: water.drop_at(flock, age) is not none,
      sample: day.sample,
      loads: day.loads,
      bin_reading: day.bin_reading,
      note: day.note,
    })
  }

  rows
}

pub fn spreadsheet(flock: Flock) -> Text {
  var sheet = csv.Writer.for_people(',')
  sheet.write_row(
    ["Day", "Date", "Dead", "Culled", "Removed", "Live", "Water (gal)", "Sample (lb)"]
      + Feed.all.map(feed => "{feed.label} (lb)")
      + ["Bin level (lb)", "Note"]
  )
  for row in rows_of(flock) { sheet.write_row(cells_of(row)) }

  // Excel needs this mark to read the file as UTF-8.
  "\u{feff}{sheet.take_text()}"
}

fn cells_of(row: LogRow) -> List<Text> {
  var cells: List<Text> = ["{row.age}", "{row.date}"]
  cells.append([row.dead, row.culled, row.removed, row.live_birds].map(count => "{count}"))
  cells.extend([cell(row.water), row.sample?.text() else ""])
  cells.append(Feed.all.map(feed => cell(entry.pounds_of(row.loads, feed))))
  cells.extend([cell(row.bin_reading), row.note])
  cells
}

fn cell(number: Int?) -> Text { "{number else return ""}" }
