// The four figures at the top of the Today screen.
import ../calendar
import ../parts/figure { Figure }
import ../rules/flock { Flock }
import ../rules/growth
import ../rules/outlook { Outlook }
import ../rules/target { Age }
import ../words

pub view Headlines(flock: Flock, outlook: Outlook, age: Age) {
  <dl class="figures">
    <Figure
      label="Live birds"
      value={flock.live().with_commas()}
      detail={words.losses(flock, flock.live())}
    />
    <Figure
      label="Weight on day {age}"
      value={words.weight(growth.weight_at(flock, age))}
      detail={
        if growth.is_weighed_by(flock, age) {
          words.against_target(growth.bend_at(flock, age))
        } else if flock.days[0]?.sample is not none {
          "The target, until you weigh them again"
        } else {
          "The target, until you weigh some"
        }
      }
    />
    <Figure
      label="Pickup forecast"
      value={words.weight(outlook.pickup_weight)}
      detail="{words.birds(outlook.pickup_birds)}, {words.pounds(outlook.live_weight())} in all"
    />
    <NextDelivery flock={flock} outlook={outlook}/>
  </dl>
}

view NextDelivery(flock: Flock, outlook: Outlook) {
  if outlook.deliveries().first() is some(next) {
    <Figure
      label="Next delivery"
      value={words.near_day(flock.setup.date_at(next.need.age), calendar.today)}
      detail="{words.loads(next.arriving())}{if next.is_booked() { ", booked" } else { "" }}"
    />
  } else {
    <Figure label="Next delivery" value="None" detail="There's no more to order"/>
  }
}
