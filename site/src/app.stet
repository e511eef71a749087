// Chicken House Daily Book. The rules are in rules/, the state is in farm.stet, and each address
// has a view in screens/.
import calls { CallError }
import ./layout { Layout }
import ./screens/today

view NotFound(error: CallError) at else in Layout {
  <title>"Not found"</title>
  <h1>{error.message}</h1>
  <p><a href="/">"Go to today's page"</a></p>
}
