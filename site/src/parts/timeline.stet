// A flock's life as a strip, with a mark for each day in the color of that day's feed.
import ../rules/feed { Feed }
import ../rules/flock { Flock }

pub view Timeline(flock: Flock, age_today: Int) {
  <ol class="timeline" aria-label="Feed program">
    for feed in Feed.all {
      ages = flock.setup.ages_on(feed)
      if ages.is_empty() { continue }
      <li class="feed-{feed.name}" style.flex-grow={ages.size}>
        <div class="days" aria-hidden="true">
          for age in ages {
            <span class.logged={flock.days[age] is not none} class.today={age == age_today}></span>
          }
        </div>
        <span class="name">{feed.label}</span>
      </li>
    }
  </ol>
}
