// Works out how far each size of today's order can take the birds. With a smallest load, a fuller
// order isn't always safer: it can leave the bins too full for a truck on Saturday, and too empty
// to last until Monday. Every amount here counts the mill's steps, of all orders from today on.
import ./window { Window }

// An order that could follow today's. The total has to be `least_before` already, for the birds to
// last until then, and the order may bring it to `most_after`.
pub data LaterOrder { least_before: Size, most_after: Size }

// For each total up to `goal`, the highest that the later orders can bring it to before the birds
// first go short. At `goal`, they're fed until pickup.
pub fn reaches(later: [LaterOrder], smallest: Size, truck: Size, goal: Size) -> List<Size> {
  require 0 < smallest <= truck

  var reach: List<Size> = List.filled_by(goal + 1, total => total)
  for order in reverse later {
    // The higher totals are done first, so they allow for a second truck on the same day.
    var loads = Window<Size>(truck - smallest + 1)
    for total in reverse order.least_before..=min(order.most_after - smallest, goal) {
      shortfall = loads.slide(goal - reach[min(total + smallest, goal)])
      reach[total] = max(reach[total], goal - shortfall)
    }
  }

  reach
}

test "a total that's too high for one load, and too low to skip it, goes no further" {
  later = [
    LaterOrder { least_before: 1, most_after: 5 },
    LaterOrder { least_before: 4, most_after: 9 },
  ]
  expect reaches(later, 3, 9, 7) == [0, 7, 7, 3, 7, 7, 7, 7]
  expect reaches(later[..1], 3, 9, 7) == [0, 5, 5, 3, 4, 5, 6, 7]
}

test "an order is one truck or several, and never in between" {
  expect reaches([LaterOrder { least_before: 0, most_after: 5 }], 3, 3, 9)[..3] == [3, 4, 5]
  expect reaches([LaterOrder { least_before: 0, most_after: 7 }], 3, 3, 9)[..3] == [6, 7, 5]
}
