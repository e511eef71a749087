import ./orders_model { usual_house }

// These bins are usually filled to 10,000 lb at most.
const roomy = Supply { bin_space: 10_500, truck: 8000, stock: 0, latest_feed: :starter }

// Each letter is a day on which 2,000 lb of that feed is due. The mill is closed on a capital.
// Each booking is a day, a feed and its pounds.
fn days_of(letters: Str, booked: [(Int, Feed, Int)] = []) -> List<Need> {
  var needs = List.filled_by(letters.size, age => {
    letter = letters[age..age + 1]
    feed =
      Feed.all.first_where(it => it.name.starts_with(letter.lower_ascii())) else panic("no feed")
    Need { age, eats: 2000, feed, is_mill_day: letter == letter.lower_ascii() }
  })

  for (age, feed, pounds) in booked {
    needs[age].booked = needs[age].booked + [Load { feed, pounds }]
  }

  needs
}

// Each load that's suggested, and each day that runs dry.
fn orders(letters: Str, supply: Supply, booked: [(Int, Feed, Int)] = []) -> List<Text> {
  plan(days_of(letters, booked: booked), supply).flat_map(day => {
    day.loads.map(load => "day {day.need.age}: {load.pounds} {load.feed.name}")
      + if day.runs_dry() { ["day {day.need.age}: dry"].list() } else { [] }
  })
}

test "a truck comes when less than a spare day is left, and the last one just finishes the flock" {
  expect orders("ssssssssss", Supply { ..roomy, stock: 6000 })
    == ["day 2: 8000 starter", "day 6: 6000 starter"]
}

test "an order is cut to the room in the bins" {
  expect orders("ssssssss", Supply { ..roomy, stock: 3900 })
    == ["day 0: 6000 starter", "day 3: 5000 starter", "day 6: 1500 starter"]
}

test "an order comes early when the mill will be closed" {
  expect orders("ssSSs", Supply { ..roomy, stock: 6000 }) == ["day 1: 4000 starter"]
}

test "a load is split where the program changes feed" {
  expect orders("ssggffw", Supply { ..roomy, stock: 2000 }) == [
    "day 0: 2000 starter",
    "day 0: 4000 grower",
    "day 0: 2000 finisher",
    "day 4: 4000 withdrawal",
  ]
}

test "once a later feed has come, an earlier one isn't ordered again" {
  expect orders("ssg", Supply { ..roomy, latest_feed: :grower }) == ["day 0: 6000 grower"]
}

test "the last truck isn't left with a dribble" {
  expect orders("sssss", Supply { ..roomy, stock: 1500 })
    == ["day 0: 6500 starter", "day 3: 2000 starter"]
}

test "more than a truckload is ordered if one wouldn't last" {
  expect orders("sSSS", Supply { ..roomy, truck: 3000 }) == ["day 0: 8000 starter"]
}

test "the bins are filled to the brim if less wouldn't last" {
  expect orders("sSSSSs", Supply { ..roomy, bin_space: 10_000 })[0] == "day 0: 10000 starter"
}

test "bins that are too small, or empty while the mill is closed, are shown to run dry" {
  expect plan(days_of("sSSs"), Supply { ..roomy, bin_space: 5000 }).map(day => day.runs_dry())
    == [false, false, true, false]
  expect plan(days_of("Ss"), roomy).map(day => day.runs_dry()) == [true, false]
}

test "nothing is ordered while there's too much already, or no day is left" {
  expect orders("sss", Supply { ..roomy, stock: 12_000 }) == []
  expect orders("", roomy) == []
}

test "a feed is rounded up to the mill's step, and the next one makes up the rest" {
  expect orders("ggff", Supply { ..roomy, stock: 499 })
    == ["day 0: 4000 grower", "day 0: 4000 finisher"]
  expect orders("ffww", Supply { ..roomy, stock: 500 })
    == ["day 0: 1500 finisher", "day 0: 6000 withdrawal"]
}

test "only Withdrawal is ordered for its days and the day before, whatever came last" {
  latest_feed = each(Feed.starter, Feed.grower, Feed.finisher, Feed.withdrawal)
  expect orders(each("ww", "fw"), Supply { ..roomy, latest_feed }) == ["day 0: 4000 withdrawal"]
}

test "rounding to the mill's step never carries an earlier feed into the day before withdrawal" {
  expect orders("ffww", Supply { ..roomy, stock: 499 })
    == ["day 0: 1500 finisher", "day 0: 6500 withdrawal"]
  expect orders("ssww", Supply { ..roomy, stock: 499 })
    == ["day 0: 1500 starter", "day 0: 6500 withdrawal"]
}

test "a program with no withdrawal days gets no Withdrawal" {
  expect orders("ffff", Supply { ..roomy, stock: 499 }) == ["day 0: 8000 finisher"]
}

test "a booking counts in full, and nothing is suggested on its day even if it's too small" {
  expect orders("ssss", roomy, booked: [(0, :starter, 4300)]) == ["day 1: 4000 starter"]
  expect orders("sss", roomy, booked: [(0, :starter, 1000)])
    == ["day 0: dry", "day 1: 4000 starter"]
  expect orders("sss", Supply { ..roomy, stock: 2000 }, booked: [(1, :starter, 1000)])
    == ["day 0: 3000 starter"]
}

test "an order leaves a booking its space, and its headroom unless the birds would go hungry" {
  expect orders("ssssssss", roomy, booked: [(2, :starter, 8000)])[0] == "day 0: 6000 starter"
  expect orders("sssssss", roomy, booked: [(2, :starter, 10_400)]) == ["day 0: 4000 starter"]
}

test "the birds go a little short before a booking that needs every pound of space" {
  expect orders("sssssss", Supply { ..roomy, stock: 300 }, booked: [(2, :starter, 10_400)])
    == ["day 0: 3500 starter", "day 1: dry"]
}

test "the birds are fed until a booking that's too big, though the total is more than they'll eat" {
  expect orders("ssss", roomy, booked: [(3, :starter, 20_000)]) == ["day 0: 6000 starter"]
}

test "an order counts the feed that's booked toward its days, and doesn't go past that feed" {
  expect orders("ssgggfff", roomy, booked: [(3, :grower, 2000)])
    == ["day 0: 4000 starter", "day 0: 4000 grower", "day 4: 6000 finisher"]
}

test "Grower runs past its days if only that will last until a booking of it" {
  expect orders("gfff", Supply { ..roomy, latest_feed: :grower }, booked: [(2, :grower, 1000)])
    == ["day 0: 5000 grower", "day 3: 2000 finisher"]
}

test "booked Finisher counts toward the withdrawal margin" {
  expect orders("fffffww", roomy, booked: [(1, :finisher, 3100)])
    == ["day 0: 4500 finisher", "day 2: 5000 withdrawal", "day 5: 1500 withdrawal"]
}

test "the birds are fed until booked Finisher that's late, but not by more Finisher in the margin" {
  expect orders("fffffww", roomy, booked: [(2, :finisher, 9000)])
    == ["day 0: 4000 finisher", "day 5: 1000 withdrawal"]
  expect orders("fffww", roomy, booked: [(3, :finisher, 4000)])
    == ["day 0: 4000 finisher", "day 2: dry"]
}

test "an order doesn't push booked Finisher into the withdrawal days to outlast a closed mill" {
  expect orders("fFFFWw", roomy, booked: [(1, :finisher, 2000)])
    == ["day 0: 4000 finisher", "day 3: dry", "day 4: dry", "day 5: 2000 withdrawal"]
}

test "an earlier feed is topped up before a later one is booked, if it's over a day short" {
  supply = Supply { ..roomy, bin_space: 20_000, stock: 6000, latest_feed: :grower }
  expect orders("gggggff", supply, booked: [(2, :finisher, 4000)]) == ["day 1: 4000 grower"]
  expect orders("ggggfff", supply, booked: [(2, :finisher, 8000)]) == []
}

fn at_least(smallest_load: SmallestLoad, stock: Size = 0) -> Supply {
  Supply { ..roomy, smallest_load, stock }
}

test "a small load is made up, counting all of its feeds together" {
  expect orders("ss", at_least(5000, stock: 3900)) == ["day 0: 5000 starter"]
  expect orders("sg", at_least(4000)) == ["day 0: 2000 starter", "day 0: 2000 grower"]
  expect orders("sss", at_least(5000, stock: 6000)) == []
}

test "a load is made up with the program's last feed, or a later one that has come" {
  expect orders("ffw", at_least(8000)) == ["day 0: 2000 finisher", "day 0: 6000 withdrawal"]
  expect orders("gf", at_least(8000)) == ["day 0: 2000 grower", "day 0: 6000 finisher"]
  expect orders("ss", Supply { ..at_least(8000), latest_feed: :grower }) == ["day 0: 8000 grower"]
}

test "a load that's made up waits for room, and takes the headroom only if they'd go hungry" {
  expect orders("ssssss", at_least(8000, stock: 4500)) == ["day 2: 8000 starter"]
  expect orders("ssSsss", at_least(8000, stock: 4500)) == ["day 1: 8000 starter"]
}

test "the birds go short if the smallest load would overfill the bins or crowd a booking" {
  expect orders("sSs", at_least(8000, stock: 3000)) == ["day 1: dry", "day 2: 8000 starter"]
  expect orders("sss", at_least(7000), booked: [(1, :starter, 6000)]) == ["day 0: dry"]
  expect orders("ss", Supply { ..at_least(8000), bin_space: 7999 }) == ["day 0: dry", "day 1: dry"]
}

test "a load is made up past Grower's days, but never into the withdrawal margin" {
  expect orders("ggfff", at_least(6000), booked: [(1, :grower, 2000)])
    == ["day 0: 6000 grower", "day 3: 6000 finisher"]
  expect orders("ffffww", at_least(4000), booked: [(1, :finisher, 2000)])[0]
    == "day 0: 4000 finisher"
  expect orders("ffffww", at_least(4500), booked: [(1, :finisher, 2000)])[0] == "day 0: dry"
}

test "an order is cut or enlarged so that the birds don't go short while the mill is closed" {
  // A usual 8,000 lb would leave too much on day 3 for the smallest load, and too little to last.
  expect orders("ssssSsss", at_least(7500, stock: 1500))
    == ["day 0: 7500 starter", "day 3: 7500 starter"]
  expect orders("ssssSsss", Supply {
    ..at_least(8000, stock: 1000),
    bin_space: 10_000,
    truck: 9000,
  }) == ["day 0: 9000 starter", "day 5: 8000 starter"]
}

test "if they have to go short, it's by as little as can be" {
  expect orders("ssssSSsss", Supply { ..at_least(8000, stock: 1000), truck: 9500 })
    == ["day 0: 9500 starter", "day 5: dry", "day 6: 8000 starter"]
}

test "an order comes before the bins are low, if the margin would leave no room for it later" {
  var needs = days_of("ggggfffff", booked: [(2, :grower, 150), (7, :grower, 150)])
  for age, eats in [1400, 300, 1300, 1000, 400, 100, 100, 100, 100] { needs[age].eats = eats }
  needs[8].feed = :withdrawal
  supply = Supply { ..at_least(1000, stock: 510), bin_space: 3720, latest_feed: :grower }
  expect plan(needs, supply).all(day => not day.runs_dry())
}

test "the suggestion before a made-up load gives up the difference, and then the one before that" {
  expect orders("sssss", at_least(4000)) == ["day 0: 6000 starter", "day 2: 4000 starter"]
  expect orders("sssssssss", at_least(5500))
    == ["day 0: 7000 starter", "day 2: 5500 starter", "day 5: 5500 starter"]
}

test "it gives up only what leaves it the smallest load, and lasts until the next" {
  expect orders("sssss", at_least(6000)) == ["day 0: 6000 starter", "day 2: 6000 starter"]
  expect orders("sSSss", at_least(5000)) == ["day 0: 6000 starter", "day 3: 5000 starter"]
}

test "it doesn't give up a feed that the made-up load couldn't bring instead" {
  expect orders("gggfff", Supply { ..at_least(4000), truck: 6000 }, booked: [(1, :finisher, 3000)])
    == ["day 0: 6000 grower", "day 3: 4000 finisher"]
}

test "a load that needs two trucks is made up for both if that fits, and else cut to one" {
  // The first day's order has to last four days, which is 8,000 lb.
  supply = Supply { ..at_least(5000), truck: 6000 }
  expect orders("sSSS", supply) == ["day 0: 10000 starter"]
  expect orders("sSSS", Supply { ..supply, bin_space: 9999 })
    == ["day 0: 6000 starter", "day 3: dry"]
  expect orders("sSSS", Supply { ..supply, smallest_load: 4000 }) == ["day 0: 8000 starter"]
}

test "the suggestion before two made-up trucks gives up what it can, even if they then come apart" {
  var needs = days_of("sssS")
  for age, eats in [500, 900, 1900, 1900] { needs[age].eats = eats }
  supply = Supply { ..at_least(2000, stock: 170), bin_space: 5440, truck: 2500 }
  expect plan(needs, supply).sum(day => day.delivered()) == 6000
}

test "nothing is suggested if a backup's smallest load is more than its truck holds" {
  expect orders("s", Supply { ..at_least(5000), truck: 4000 }) == ["day 0: dry"]
}

test "a made-up load is named just when it brings a step more than the birds need" {
  made_up = [3500, 3501, 1000, 1500, 4000].map(stock => {
    made_up_load(plan(days_of("ss"), at_least(3000, stock: stock)))?.needed
  })

  expect made_up == [500, 499, none, 2500, none]
  expect made_up_load(plan(days_of("ss"), at_least(3000, stock: 1499))) is none
}

// Two loads of 5,000 lb would leave 3,200 lb. One of 7,000 lb takes the top of the bins on day 1,
// and has no day to spare on day 2.
test "to save a truck the spare day gives way, and only then the top of the bins" {
  expect orders("ssssss", at_least(5000, stock: 5200)) == ["day 2: 7000 starter"]
  expect orders("ssSsss", at_least(5000, stock: 5200)) == ["day 1: 7000 starter"]
}

test "a truck isn't saved by sending two at once" {
  expect orders("ssssss", Supply { ..at_least(3500, stock: 4200), truck: 3500 })
    == ["day 1: 3500 starter", "day 2: 3500 starter", "day 4: 3500 starter"]
}

test "a truck is saved after the bins have run dry" {
  expect orders("Ssssssss", at_least(5000), booked: [(1, :starter, 7200)])
    == ["day 0: dry", "day 4: 7000 starter"]
}

fn grower_house(smallest_load: SmallestLoad, stock: Size) -> Supply {
  Supply { bin_space: 30_000, truck: 20_000, smallest_load, stock, latest_feed: :grower }
}

test "a truck isn't saved by cutting Grower short before a booking of Finisher" {
  supply = Supply { ..grower_house(12_000, 6000), bin_space: 18_000 }
  expect orders("ggggggffffff", supply, booked: [(2, :finisher, 2000)])
    == ["day 1: 6000 grower", "day 1: 6000 finisher", "day 9: 12000 finisher"]
}

test "a truck isn't saved by taking Grower further past its days" {
  expect orders("ggggfffff", grower_house(12_000, 0), booked: [(1, :grower, 2000)])
    == ["day 0: 12000 grower", "day 6: 12000 finisher"]
}

test "a plan that's changed to leave less has no more trucks or dry days, nor a new second truck" (
  seed: Int,
) {
  (needs, usual) = usual_house(seed)

  // With the smaller truck, a weekend may take two.
  supply =
    each(usual, Supply { ..usual, truck: 24_000, smallest_load: usual.smallest_load / 1000 * 500 })
  before = lay_out(needs, supply, steering: :caps(caps_to_share_spare(needs, supply)))
  chosen = better_orders(before, supply) else return
  after = lay_out(needs, supply, steering: :orders(chosen))
  expect chosen == after.map(day => total_pounds(day.loads))
  expect after[after.size - 1].closing() < before[before.size - 1].closing()
  expect after.map(day => day.runs_dry()) == before.map(day => day.runs_dry())

  had = before.map(day => supply.trucks_for(total_pounds(day.loads)))
  has = chosen.map(pounds => supply.trucks_for(pounds))
  expect has.sum() <= had.sum()
  for i, trucks in has { expect trucks <= max(1, had[i]) }
}
