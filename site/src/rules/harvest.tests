import ./day { Day }
import ./examples { logged }

test "each thinning is at the flock's own curve for its day, and the last day's is at the plant's" {
  // The curve says 1.20 lb on day 2, and after the sample it says 2.14 lb on day 10.
  flock = logged([
    (2, Day { removed: 1000, dead: 50 }),
    (7, Day { sample: 1.87 }),
    (10, Day { removed: 2000 }),
    (20, Day { removed: 3000, culled: 50 }),
  ])
  expect Harvest.of(flock, Pickup { weight: 3.50, leftover: 0 })
    == Harvest { picked_up: 6900, thinned: 3000, weight: 1000 * 120 + 2000 * 214 + 6900 * 350 }
  expect flock.live() == 3900
}
