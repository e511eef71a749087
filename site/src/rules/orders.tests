// These bins are usually filled to 10,000 lb at most.
const roomy = Supply { bin_space: 10_500, truck: 8000, stock: 0, latest_feed: :starter }

// Each letter is a day on which 2,000 lb of that feed is due. The mill is closed on a capital.
fn days_of(letters: Str) -> List<Need> {
  List.filled_by(letters.size, age => {
    letter = letters[age..age + 1]
    feed =
      Feed.all.first_where(it => it.name.starts_with(letter.lower_ascii())) else panic("no feed")
    Need { age, eats: 2000, feed, is_mill_day: letter == letter.lower_ascii() }
  })
}

fn orders(letters: Str, supply: Supply) -> List<Text> {
  plan(days_of(letters), supply).flat_map(day => {
    day.loads.map(load => "day {day.need.age}: {load.pounds} {load.feed.name}")
  })
}

test "a truck comes when less than a spare day is left, and the last one just finishes the flock" {
  expect orders("ssssssssss", Supply { ..roomy, stock: 6000 })
    == ["day 2: 8000 starter", "day 6: 6000 starter"]
}

test "an order is cut to the room in the bins" {
  expect orders("ssssssss", Supply { ..roomy, stock: 3900 })
    == ["day 0: 6000 starter", "day 3: 5000 starter", "day 6: 1500 starter"]
}

test "an order comes early when the mill will be closed" {
  expect orders("ssSSs", Supply { ..roomy, stock: 6000 }) == ["day 1: 4000 starter"]
}

test "a load is split where the program changes feed" {
  expect orders("ssggffw", Supply { ..roomy, stock: 2000 }) == [
    "day 0: 2000 starter",
    "day 0: 4000 grower",
    "day 0: 2000 finisher",
    "day 4: 4000 withdrawal",
  ]
}

test "once a later feed has come, an earlier one isn't ordered again" {
  expect orders("ssg", Supply { ..roomy, latest_feed: :grower }) == ["day 0: 6000 grower"]
}

test "the last truck isn't left with a dribble" {
  expect orders("sssss", Supply { ..roomy, stock: 1500 })
    == ["day 0: 6500 starter", "day 3: 2000 starter"]
}

test "more than a truckload is ordered if one wouldn't last" {
  expect orders("sSSS", Supply { ..roomy, truck: 3000 }) == ["day 0: 8000 starter"]
}

test "the bins are filled to the brim if less wouldn't last" {
  expect orders("sSSSSs", Supply { ..roomy, bin_space: 10_000 })[0] == "day 0: 10000 starter"
}

test "bins that are too small, or empty while the mill is closed, are shown to run dry" {
  expect plan(days_of("sSSs"), Supply { ..roomy, bin_space: 5000 }).map(day => day.runs_dry())
    == [false, false, true, false]
  expect plan(days_of("Ss"), roomy).map(day => day.runs_dry()) == [true, false]
}

test "nothing is ordered while there's too much already, or no day is left" {
  expect orders("sss", Supply { ..roomy, stock: 12_000 }) == []
  expect orders("", roomy) == []
}

test "a feed is rounded up to the mill's step, and the next one makes up the rest" {
  expect orders("ggff", Supply { ..roomy, stock: 499 })
    == ["day 0: 4000 grower", "day 0: 4000 finisher"]
  expect orders("ffww", Supply { ..roomy, stock: 500 })
    == ["day 0: 1500 finisher", "day 0: 6000 withdrawal"]
}

test "only Withdrawal is ordered for its days and the day before, whatever came last" {
  latest_feed = each(Feed.starter, Feed.grower, Feed.finisher, Feed.withdrawal)
  expect orders(each("ww", "fw"), Supply { ..roomy, latest_feed }) == ["day 0: 4000 withdrawal"]
}

test "rounding to the mill's step never carries an earlier feed into the day before withdrawal" {
  expect orders("ffww", Supply { ..roomy, stock: 499 })
    == ["day 0: 1500 finisher", "day 0: 6500 withdrawal"]
  expect orders("ssww", Supply { ..roomy, stock: 499 })
    == ["day 0: 1500 starter", "day 0: 6500 withdrawal"]
}

test "a program with no withdrawal days gets no Withdrawal" {
  expect orders("ffff", Supply { ..roomy, stock: 499 }) == ["day 0: 8000 finisher"]
}
