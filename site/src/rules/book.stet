// All of a grower's flocks. This is what's saved, and what a backup holds.
import json { Json }
import time { Date }
import ./flock { Flock }

// A flock's id is never given to another, even after it has been deleted.
pub type Book { pub readonly flocks: Map<Int, Flock> = Map(), next_id: Int = 1 }
  claim every id, _ in @flocks { id < @next_id }

pub Book is Json

// The flock has been deleted, perhaps in another tab.
pub data NoSuchFlock {}

pub fn Book.new() -> Book { Book {} }

pub fn Book.add(edit self, take flock: Flock) -> Int {
  claim every id, other in old @flocks { @flocks.get(id) == other }

  @flocks[@next_id] = flock
  @next_id += 1
  @next_id - 1
}

pub fn Book.remove(edit self, id: Int) { @flocks.retain((other, _) => other != id) }

pub fn Book.change<E>(edit self, id: Int, make_change: fn(edit Flock) fails E)
    fails E | NoSuchFlock {
  edit flock = @flocks.get(id) else fail NoSuchFlock {}
  make_change(edit flock)
}

pub fn Book.newest_first(self) -> List<Int> {
  @flocks.keys().sorted_by(id => (-@flocks[id].setup.placed_on.day_number(), -id))
}

// The flock to open at: the newest that's in the house today, or else the newest of all.
pub fn Book.current(self, today: Date) -> Int? {
  ids = @newest_first()
  in_house =
    ids.first_where(id => @flocks[id].pickup is none and @flocks[id].setup.placed_on <= today)
  in_house else try ids.first()
}

// About a year's worth, so that the same season is among them.
pub const most_compared = 6

// The latest flocks that were placed before this one, newest first.
pub fn Book.earlier_than(self, flock: Flock) -> List<Flock> {
  var earlier = @newest_first().map(id => @flocks[id])
  earlier.retain(other => other.setup.placed_on < flock.setup.placed_on)
  earlier.truncate(most_compared)
  earlier
}
