// Chicken House Daily Book. The rules are in rules/, the state is in farm.stet, and each address
// has a view in screens/.
import calls { CallError }
import site
import ./layout { Layout }
import ./screens/compare
import ./screens/feed_plan
import ./screens/flock_setup
import ./screens/flocks
import ./screens/log
import ./screens/today

// A half-written page is kept even if the tab is closed.
const config = site.Config { keep_visitors_drafts: true }

view NotFound(error: CallError) at else in Layout {
  <title>"Not found"</title>
  <h1>{error.message}</h1>
  <p><a href="/">"Go to today's page"</a></p>
}
