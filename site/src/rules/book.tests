import ./day { Day }
import ./examples { book_of, delivery, logged, plain_setup }
import ./flock { Pickup }

fn placed_in(month: Int) -> Flock {
  Flock(plain_setup(name: "{month}", placed_on: Date { year: 2026, month, day: 1 }))
}

test "earlier flocks go by the day they were placed, and not by when they were entered" {
  book = book_of([9, 2, 12, 1, 8, 7, 3, 5, 4].map(placed_in))
  expect book.earlier_than(placed_in(9)).map(it => it.setup.name) == ["8", "7", "5", "4", "3", "2"]
  expect book.earlier_than(placed_in(1)) == []
}

test "the book opens at the newest flock that's in the house, and not at one that's still to come" {
  var book = book_of([3, 5, 1, 7].map(placed_in))
  today = Date { year: 2026, month: 6, day: 1 }
  expect book.current(today) == 2
  book.change(2, flock => flock.close(20, Pickup { weight: 3.00, leftover: 0 }))
  expect book.current(today) == 1 and Book().current(today) is none
}

test "a deleted flock can't be changed, and its id isn't used again" {
  var book = book_of([placed_in(1)])
  book.remove(1)
  expect book.change(1, flock => flock.erase(0)) fails NoSuchFlock {}
  expect book.add(placed_in(2)) == 2
}

test "a saved book reads back, unless it has been made to break a rule" {
  book = book_of([
    logged([(1, Day { dead: 77 }), (2, delivery(:grower, 500)), (3, delivery(:finisher, 500))]),
  ])
  saved = json.encode(book)
  expect json.try_decode<Book>(saved) == book
  expect json.try_decode<Book>(saved.replace(`"dead":77`, `"dead":10001`)) is none
  expect json.try_decode<Book>(saved.replace(`"feed":"finisher"`, `"feed":"starter"`)) is none
  expect json.try_decode<Book>(saved.replace(`:500}`, `:9000000}`)) is none
  expect json.try_decode<Book>(saved.replace(`:500}`, `:500},{"feed":"grower","pounds":1}`)) is none
}

test "closing and reopening a flock leaves its pages and the other flocks alone" {
  first = logged([(1, Day { dead: 7 })])
  second = logged([(2, Day { dead: 30 }), (12, Day { removed: 500 })])
  var book = book_of([first, second, first])
  book.change(2, flock => flock.close(12, Pickup { weight: 2.00, leftover: 0 }))
  expect book.flocks.values().map(flock => flock.live()) == [9993, 9470, 9993]
  expect book.flocks.values().map(flock => flock.pickup is none) == [true, false, true]
  book.change(2, flock => flock.reopen())
  expect book.flocks[2].days == second.days and book.flocks[2].pickup is none
}
