// Works out how far each size of today's order can take the birds. With a smallest load, a fuller
// order isn't always safer: it can leave the bins too full for a truck on Saturday, and too empty
// to last until Monday. Every amount here counts the mill's steps, of all orders from today on.
import ./window { Window }

// A day that can be ordered for. The total has to be `least` already, for the birds to last until
// then, and that day's order may bring it to `most`.
pub data Chance { least: Size, most: Size }

// For each total up to `goal`, the highest that these chances can bring it to before the birds
// first go short. At `goal`, they're fed until pickup.
pub fn reaches(chances: [Chance], smallest: Size, truck: Size, goal: Size) -> List<Size> {
  require 0 < smallest <= truck

  var reach: List<Size> = List.filled_by(goal + 1, total => total)
  for chance in reverse chances {
    // The higher totals are done first, so they allow for a second truck on the same day.
    var loads = Window<Size>(truck - smallest + 1)
    for total in reverse chance.least..=min(chance.most - smallest, goal) {
      shortfall = loads.slide(goal - reach[min(total + smallest, goal)])
      reach[total] = max(reach[total], goal - shortfall)
    }
  }

  reach
}

test "a total that's too high for one load, and too low to skip it, goes no further" {
  chances = [Chance { least: 1, most: 5 }, Chance { least: 4, most: 9 }]
  expect reaches(chances, 3, 9, 7) == [0, 7, 7, 3, 7, 7, 7, 7]
  expect reaches(chances[..1], 3, 9, 7) == [0, 5, 5, 3, 4, 5, 6, 7]
}

test "an order is one truck or several, and never in between" {
  expect reaches([Chance { least: 0, most: 5 }], 3, 3, 9)[..3] == [3, 4, 5]
  expect reaches([Chance { least: 0, most: 7 }], 3, 3, 9)[..3] == [6, 7, 5]
}
