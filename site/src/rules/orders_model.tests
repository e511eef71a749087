// Holds the plan against every way of ordering around the same bookings, in small houses. This is
// written from the rules in README.md, and shares nothing with the planner.
import random
import ./feed { Feed, Load }
import ./orders { Need, PlannedDay, Supply }

type Hundreds = Int where 1 <= it <= 20
type Tenths = Int where 0 <= it <= 10
type Die = Int where 0 <= it <= 5

// A day is closed on a roll of 0, and booked on a 1 or a 2.
data Roll { eats: Hundreds, kind: Die, booked: Hundreds, feed_step: Die, is_split: Bool }
type Rolls = List<Roll> where 3 <= it.size <= 10

fn feed_after(feed: Feed) -> Feed { Feed.all[min(3, Int(feed) + 1)] }

fn needs_of(rolls: [Roll], latest_feed: Feed, withdrawal_days: Int) -> List<Need> {
  var needs = List<Need>(), feed = latest_feed
  for age, roll in rolls {
    var booked = List<Load>()
    if roll.kind is 1 | 2 {
      if roll.feed_step >= 4 { feed = feed_after(feed) }
      booked.push(Load { feed, pounds: 150 * roll.kind * roll.booked })
      if roll.is_split and feed is :finisher {
        feed = :withdrawal
        booked.push(Load { feed, pounds: 700 })
      }
    }

    due = if rolls.size - age <= withdrawal_days { 3 } else { min(2, age / 2) }
    needs.push(Need {
      age,
      eats: 100 * roll.eats,
      feed: Feed.all[due],
      is_mill_day: roll.kind != 0,
      booked,
    })
  }

  needs
}

fn booked_on(need: Need) -> Int { need.booked.sum(load => load.pounds) }

// What's left after these days, if only their bookings come.
fn coast(level: Int, days: [Need]) -> Int {
  var left = level
  for day in days { left = max(0, left + booked_on(day) - day.eats) }
  left
}

// Each later booking still fits, or else finds no more in the bins than it would have.
fn leaves_room(level: Int, pounds: Int, ahead: [Need], bin_space: Int) -> Bool {
  for i, day in ahead {
    found = coast(level + pounds, ahead[..i])
    is_crowded = found + booked_on(day) > bin_space and found > coast(level, ahead[..i])
    if booked_on(day) > 0 and is_crowded { return false }
  }

  level + pounds <= bin_space
}

// An order that comes before a booking of earlier feed has to be earlier feed too. It must be eaten
// before the margin, and may push no more than `slack` of the booked feed into it.
fn keeps_margin(level: Int, pounds: Int, ahead: [Need], slack: Int) -> Bool {
  first = ahead.find_where(day => day.feed is :withdrawal) else return true
  medicated =
    ahead.map(day => Need { ..day, booked: day.booked.filter(it => it.feed != :withdrawal) })
  if medicated.sum(booked_on) == 0 { return true }
  before = medicated[..max(0, first - 1)]
  level + pounds <= before.sum(day => day.eats)
    and coast(level + pounds, before) <= coast(level, before) + slack
}

// Before a booking, an order is less than the smallest load past the booked feed's days, or else
// past the first chance to order after a booking.
fn keeps_days(level: Int, pounds: Int, ahead: [Need], smallest: Int) -> Bool {
  first = ahead.find_where(day => not day.booked.is_empty()) else return true
  feed = ahead[first].booked[0].feed
  booked = ahead.flat_map(day => day.booked).filter(it => it.feed == feed).sum(it => it.pounds)
  due = ahead.filter(day => Int(day.feed) <= Int(feed)).sum(day => day.eats)
  wait = ahead[first..].find_where(day => day.is_mill_day and day.booked.is_empty())
  level + pounds + booked < due + smallest
    or not lasts(level + pounds - smallest, ahead[..first + (wait else ahead.size - first)])
}

fn lasts(level: Int, days: [Need]) -> Bool {
  for i, day in days {
    if coast(level, days[..i]) + booked_on(day) < day.eats { return false }
  }

  true
}

// The fewest trucks that the mill would send with these pounds, if any number would do.
fn trucks_with(pounds: Int, supply: Supply) -> Int? {
  for trucks in 0..=pounds {
    if trucks * supply.smallest_load > pounds { break }
    if pounds <= trucks * supply.truck { return trucks }
  }

  none
}

fn is_sent(level: Int, pounds: Int, ahead: [Need], supply: Supply) -> Bool {
  smallest = supply.smallest_load
  trucks_with(pounds, supply) is not none
    and (smallest == 0 or keeps_days(level, pounds, ahead, smallest))
}

fn can_order(level: Int, pounds: Int, ahead: [Need], supply: Supply) -> Bool {
  ahead[0].is_mill_day
    and ahead[0].booked.is_empty()
    and leaves_room(level, pounds, ahead, supply.bin_space)
    and keeps_margin(level, pounds, ahead, 0)
    and is_sent(level, pounds, ahead, supply)
}

// For each day that the birds can be kept fed through, the lowest level that it can end at.
fn best_levels(needs: [Need], supply: Supply) -> List<Int> {
  var levels: List<Int> = [supply.stock], lowest = List<Int>()
  for i, need in needs {
    var next = List<Int>()
    for level in levels {
      for pounds in 0..=supply.bin_space by 500 {
        closing = level + pounds + booked_on(need) - need.eats
        if closing < 0 or next.has(closing) { continue }
        if pounds == 0 or can_order(level, pounds, needs[i..], supply) { next.push(closing) }
      }
    }

    lowest.push(next.min() else break)
    levels = next
  }

  lowest
}

fn expect_limits(days: [PlannedDay], needs: [Need], supply: Supply) {
  for i, day in days {
    pounds = day.loads.sum(load => load.pounds)
    if pounds == 0 { continue }
    expect day.need.is_mill_day and day.need.booked.is_empty() and pounds % 500 == 0
    expect leaves_room(day.opening, pounds, needs[i..], supply.bin_space)
    expect keeps_margin(day.opening, pounds, needs[i..], 499)
    expect is_sent(day.opening, pounds, needs[i..], supply)
  }

  feeds = [Int(supply.latest_feed)].list()
    + days.flat_map(day => day.arriving()).map(load => Int(load.feed))
  expect feeds == feeds.sorted()
}

test "the plan keeps every limit, and no other way of ordering feeds them longer or leaves less" (
  rolls: Rolls,
  latest_feed: Feed,
  withdrawal_days: Die,
  bins: Tenths,
  stock: Hundreds,
) {
  needs = needs_of(rolls, latest_feed, withdrawal_days)
  supply = Supply { bin_space: 2000 + 430 * bins, truck: 3000, stock: 170 * stock, latest_feed }
  days = orders.plan(needs, supply)

  expect_limits(days, needs, supply)
  best = best_levels(needs, supply)
  expect (days.find_where(day => day.runs_dry()) else days.size) >= best.size
  if best.size == days.size { expect days[days.size - 1].closing() == best[best.size - 1] }
}

type Steps = Int where 1 <= it <= 8

data House {
  rolls: Rolls,
  latest_feed: Feed,
  withdrawal_days: Die,
  bins: Tenths,
  stock: Hundreds,
  truck: Steps,
}

fn House.needs(self) -> List<Need> { needs_of(@rolls, @latest_feed, @withdrawal_days) }

fn House.supply(self, smallest: Steps) -> Supply {
  Supply {
    bin_space: 2000 + 430 * @bins,
    truck: 500 * max(2, max(@truck, smallest)),
    smallest_load: 500 * smallest,
    stock: 170 * @stock,
    latest_feed: @latest_feed,
  }
}

test "with a smallest load it keeps every limit too, and no other way feeds them longer" (
  house: House,
  smallest: Steps,
) {
  (needs, supply) = (house.needs(), house.supply(smallest))
  days = orders.plan(needs, supply)
  expect_limits(days, needs, supply)
  expect (days.find_where(day => day.runs_dry()) else days.size) >= best_levels(needs, supply).size
}

// Whether one load of these pounds, on some later day, would feed the birds until pickup.
fn one_more_will_do(level: Int, pounds: Int, ahead: [Need], supply: Supply) -> Bool {
  smallest = supply.smallest_load
  for i, day in ahead {
    opening = coast(level, ahead[..i])
    if i > 0
        and day.is_mill_day
        and day.booked.is_empty()
        and lasts(level, ahead[..i])
        and lasts(opening + pounds, ahead[i..])
        and leaves_room(opening, pounds, ahead[i..], supply.bin_space)
        and keeps_margin(opening, pounds, ahead[i..], 0)
        and keeps_days(opening, pounds, ahead[i..], smallest) {
      return true
    }
  }

  false
}

test "a load has feed to spare only if it's made up, and the one before can give up no more" (
  house: House,
  smallest: Steps,
) {
  (needs, supply) = (house.needs(), house.supply(smallest))
  days = orders.plan(needs, supply)
  last = days.find_last_where(day => not day.loads.is_empty()) else return
  pounds = days[last].delivered()
  has_spare = lasts(days[last].opening + pounds - 500, needs[last..])
  expect (orders.made_up_load(days) is not none) == has_spare
  if not has_spare { return }
  expect trucks_with(pounds, supply) is some(trucks) and pounds == trucks * supply.smallest_load
  expect trucks_with(pounds - 500, supply) is none or pounds == 500

  before = days[..last].find_last_where(day => not day.loads.is_empty()) else return
  giver = days[before]
  feed = giver.loads[giver.loads.size - 1].feed
  is_passed = needs[before..last].any(day => day.booked.any(it => Int(it.feed) > Int(feed)))
  expect giver.delivered() == supply.smallest_load
    or trucks_with(giver.delivered() - 500, supply) is none
    or is_passed
    or not one_more_will_do(
      giver.opening + giver.delivered() - 500,
      pounds,
      needs[before..],
      supply,
    )
}

// The most of the feeds before a day's booking that the birds could still use.
fn due_before_booking(ahead: [Need]) -> Int {
  booked = ahead[0].booked.last() else return 0
  ahead.filter(day => Int(day.feed) < Int(booked.feed)).sum(day => day.eats)
}

// With this much in the bins, the feed that's booked for the day will be eaten when another is due.
fn runs_past_its_days(level: Int, ahead: [Need]) -> Bool {
  feed = ahead[0].booked.first()?.feed else return false
  booked = ahead.flat_map(day => day.booked).filter(it => it.feed == feed).sum(it => it.pounds)
  due = ahead.filter(day => Int(day.feed) <= Int(feed))
  due.size < ahead.size and level + booked > due.sum(day => day.eats)
}

// What's left at pickup and the trucks that it takes, for each way of feeding the birds with one
// truck a day at most. At each booking, they keep to the feeds' days at least as well as `days`.
fn other_ways(days: [PlannedDay], needs: [Need], supply: Supply) -> Set<(Int, Int)> {
  var ways = Set<(Int, Int)>()
  ways.add((supply.stock, 0))
  for i, need in needs {
    var next = Set<(Int, Int)>()
    for (level, trucks) in ways {
      if level < min(days[i].opening, due_before_booking(needs[i..])) { continue }
      if level > days[i].opening and runs_past_its_days(level, needs[i..]) { continue }
      for pounds in 0..=supply.truck by 500 {
        closing = level + pounds + booked_on(need) - need.eats
        if closing >= 0 and (pounds == 0 or can_order(level, pounds, needs[i..], supply)) {
          next.add((closing, trucks + min(1, pounds)))
        }
      }
    }

    ways = next
  }

  ways
}

fn trucks_in(days: [PlannedDay], supply: Supply) -> Int {
  days.sum(day => trucks_with(day.loads.sum(load => load.pounds), supply) else panic("unsent"))
}

fn expect_no_needless_truck(needs: [Need], supply: Supply) {
  days = orders.plan(needs, supply)
  expect_limits(days, needs, supply)
  if days.any(day => day.runs_dry()) { return }
  for (left, trucks) in other_ways(days, needs, supply) {
    expect trucks >= trucks_in(days, supply) or left >= days[days.size - 1].closing()
  }
}

test "no way of ordering feeds the birds with fewer trucks and leaves less" (
  house: House,
  smallest: Steps,
) {
  expect_no_needless_truck(house.needs(), house.supply(smallest))
}

// The small houses above seldom have a truck to save. This one is like a real one near its pickup.
pub fn usual_house(seed: Int) -> (List<Need>, Supply) {
  var chance = random.new(seed)
  (days_left, weekday, mill_days) = (5 + chance.below(12), chance.below(7), 5 + chance.below(2))
  needs = List.filled_by(days_left, age => {
    feed: Feed = if days_left - age <= 7 { :withdrawal } else { :finisher }
    Need { age, eats: 9500 + 144 * age, feed, is_mill_day: (weekday + age) % 7 < mill_days }
  })

  supply = Supply {
    bin_space: 60_000,
    truck: 48_000,
    smallest_load: 20_000 + 500 * chance.below(57),
    stock: 10_000 + chance.below(50_000),
    latest_feed: :finisher,
  }

  (needs, supply)
}

test "nor does any in a house of the usual size, even once a suggestion is booked" (seed: Int) {
  (needs, supply) = usual_house(seed)
  expect_no_needless_truck(needs, supply)
  for i, day in orders.plan(needs, supply) {
    if day.loads.is_empty() { continue }
    var booked = copy needs
    booked[i].booked = day.loads
    expect_no_needless_truck(booked, supply)
  }
}
