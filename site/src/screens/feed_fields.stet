// A field for the pounds of each feed, which a day's page and a booking share.
import editing { Draft }
import ../rules/feed { Feed, Pounds }

pub view FeedFields(
  edit starter: Draft<Pounds?>,
  edit grower: Draft<Pounds?>,
  edit finisher: Draft<Pounds?>,
  edit withdrawal: Draft<Pounds?>,
) {
  <div class="fields two">
    <FeedField feed={:starter} pounds={edit @starter}/>
    <FeedField feed={:grower} pounds={edit @grower}/>
    <FeedField feed={:finisher} pounds={edit @finisher}/>
    <FeedField feed={:withdrawal} pounds={edit @withdrawal}/>
  </div>
}

view FeedField(feed: Feed, edit pounds: Draft<Pounds?>) {
  <label>
    <span class="feed-name feed-{feed.name}">{feed.label}</span>
    <input inputmode="numeric" value={edit @pounds}/>
  </label>
}
