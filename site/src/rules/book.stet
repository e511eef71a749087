// All of a grower's flocks. This is what's saved, and what a backup holds.
import json { Json }
import time { Date }
import ./day { Day }
import ./flock { Flock }
import ./target { Age }

// A flock's id is never given to another, even after it has been deleted.
pub type Book { pub readonly flocks: Map<Int, Flock> = Map(), next_id: Int = 1 }
  claim every id, _ in @flocks { id < @next_id }
  claim every method { uses_no_id_again(old self, self) }

// Drafts and open tabs know a flock by its id, so each id is either one that's in use or a new one.
spec fn uses_no_id_again(before: Book, after: Book) -> Bool {
  before.next_id <= after.next_id
    and every id, _ in after.flocks { before.flocks.has(id) or id >= before.next_id }
}

pub Book is Json

// The flock has been deleted, perhaps in another tab.
pub data NoSuchFlock {}

pub fn Book.new() -> Book { Book {} }

pub fn Book.add(edit self, take flock: Flock) -> Int {
  claim every id, other in old @flocks { @flocks.get(id) == other }
  claim not (old @flocks).has(result) and @flocks.get(result) == flock
  claim @flocks.size == old @flocks.size + 1

  @flocks[@next_id] = flock
  @next_id += 1
  @next_id - 1
}

pub fn Book.remove(edit self, id: Int) {
  claim not @flocks.has(id) and differs_only_at(self, old self, id)

  @flocks.retain((other, _) => other != id)
}

// Puts a backup's flocks in place of these. They get new ids, since theirs are another book's.
pub fn Book.restore(edit self, backup: Book) {
  claim @flocks.values() == backup.flocks.values()
  claim every id, _ in @flocks { id >= old @next_id }

  @flocks.clear()
  for flock in backup.flocks.values() { _ = @add(flock) }
}

pub fn Book.change<E>(edit self, id: Int, make_change: fn(edit Flock) fails E)
    fails E | NoSuchFlock {
  claim differs_only_at(self, old self, id)
  claim @flocks.keys() == old @flocks.keys() and @next_id == old @next_id
  claim if not (old @flocks).has(id) { fails }

  edit flock = @flocks.get(id) else fail NoSuchFlock {}
  make_change(edit flock)
}

spec fn differs_only_at(book: Book, other: Book, id: Int) -> Bool {
  every each_id: Int {
    each_id == id or book.flocks.get(each_id) == other.flocks.get(each_id)
  }
}

// A claim can't name what its function's closure does. So this shows, for one change that can be
// refused, that the book ends up with just the flock that the change left. Nothing calls it.
pub fn keeps_the_change(take book: Book, id: Int, age: Age, day: Day) -> Bool {
  claim result

  var alone = copy (book.flocks.get(id) else return true)
  var is_refused = false, is_refused_in_book = false
  alone.record(age, day) catch _ { is_refused = true }
  book.change(id, flock => flock.record(age, day)) catch _ { is_refused_in_book = true }
  book.flocks.get(id) == alone and is_refused_in_book == is_refused
}

pub fn Book.newest_first(self) -> List<Int> {
  @flocks.keys().sorted_by(id => (-@flocks[id].setup.placed_on.day_number(), -id))
}

// The flock to open at: the newest that's in the house today, or else the newest of all.
pub fn Book.current(self, today: Date) -> Int? {
  ids = @newest_first()
  in_house =
    ids.first_where(id => @flocks[id].pickup is none and @flocks[id].setup.placed_on <= today)
  in_house else try ids.first()
}

// About a year's worth, so that the same season is among them.
pub const most_compared = 6

// The latest flocks that were placed before this one, newest first.
pub fn Book.earlier_than(self, flock: Flock) -> List<Flock> {
  spec candidates = @flocks.values().filter(other => other.setup.placed_on < flock.setup.placed_on)
  claim result.size == min(candidates.size, 6)
  claim every other in result { candidates.has(other) }

  var earlier = @newest_first().map(id => @flocks[id])
  prove is_permutation(@newest_first(), @flocks.keys())
  prove @flocks.keys().map(id => @flocks[id]) == @flocks.values()
  proof permutation_map(@newest_first(), @flocks.keys(), id => @flocks.get(id) else flock)
  prove @newest_first().map(id => @flocks.get(id) else flock) == earlier
  prove @flocks.keys().map(id => @flocks.get(id) else flock) == @flocks.values()
  prove is_permutation(earlier, @flocks.values())
  earlier.retain(other => other.setup.placed_on < flock.setup.placed_on)
  prove is_permutation(earlier, candidates)
  earlier.truncate(most_compared)
  earlier
}
