// The birds that a closed flock's feed went to raise.
import ./flock { Flock, Pickup }
import ./growth

// `thinned` are those that were removed before the day of pickup. `weight` is of both kinds
// together, in hundredths of a pound.
pub data Harvest { picked_up: Int, thinned: Int, weight: Int }

pub fn Harvest.of(flock: Flock, pickup: Pickup) -> Harvest {
  spec earlier = range_list(0, flock.setup.pickup_age)
  claim result.thinned == earlier.sum(age => flock.days[age]?.removed else 0)
  claim result.weight
    == result.picked_up * pickup.weight.units
      + earlier.sum(age => (flock.days[age]?.removed else 0) * growth.weight_at(flock, age))

  // The harm would be a bird that left alive, and is left out or is counted twice.
  claim result.picked_up + result.thinned + flock.lost_by(flock.setup.pickup_age)
    == flock.setup.placed

  // The plant never weighed the thinned birds, so the flock's own curve stands in.
  last = flock.setup.pickup_age
  var thinned = 0, thinned_weight = 0
  for age in 0..last {
    removed = flock.days[age]?.removed else continue
    thinned += removed
    thinned_weight += removed * growth.weight_at(flock, age)
  }

  picked_up = flock.live() + (flock.days[last]?.removed else 0)
  Harvest { picked_up, thinned, weight: picked_up * pickup.weight.units + thinned_weight }
}
