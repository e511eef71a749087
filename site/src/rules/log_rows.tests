import ./day { Day }
import ./examples { delivery, logged }

test "the spreadsheet has a row for each logged day, with blanks for what wasn't measured" {
  flock = logged([
    (1, Day { dead: 6, culled: 2, removed: 10, water: 300, note: "Hot, \"very\"" }),
    (4, Day { ..delivery(:grower, 5000), sample: 1.40, bin_reading: 0 }),
  ])
  text = spreadsheet(flock).strip_prefix("\u{feff}") else panic("there's no mark")
  expect csv.rows(text, ',').map(cells => cells.join("|")) == [
    "Day|Date|Dead|Culled|Removed|Live|Water (gal)|Sample (lb)|Starter (lb)|Grower (lb)|"
      + "Finisher (lb)|Withdrawal (lb)|Bin level (lb)|Note",
    "1|2027-03-02|6|2|10|9982|300|||||||Hot, \"very\"",
    "4|2027-03-05|0|0|0|9982||1.40||5000|||0|",
  ]
}
