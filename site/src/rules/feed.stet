// The feeds that a flock is raised on, and the loads that they come in.

// These are in the order that they're fed.
pub table Feed | label: Str {
  starter      | "Starter"
  grower       | "Grower"
  finisher     | "Finisher"
  withdrawal   | "Withdrawal"
}

pub fn Feed.is_before(self, other: Feed) -> Bool {
  claim result == match self {
    :starter => other is :grower | :finisher | :withdrawal
    :grower => other is :finisher | :withdrawal
    :finisher => other is :withdrawal
    :withdrawal => false
  }

  Int(self) < Int(other)
}

pub type Pounds = Int where 0 <= it <= 1_000_000, "Enter a weight from 0 to 1,000,000 lb."

pub data Load { feed: Feed, pounds: Int } where pounds > 0

pub fn total_pounds(loads: [Load]) -> Int { loads.sum(load => load.pounds) }

pub fn total_of(loads: [Load], feed: Feed) -> Int {
  loads.sum(load => if load.feed == feed { load.pounds } else { 0 })
}

// Every feed before Withdrawal may be medicated.
pub fn earlier_feed_in(loads: [Load]) -> Int {
  loads.sum(load => if load.feed is :withdrawal { 0 } else { load.pounds })
}

expect Feed.all == [:starter, :grower, :finisher, :withdrawal]
expect Feed.grower.is_before(:finisher) and not Feed.grower.is_before(:grower)
