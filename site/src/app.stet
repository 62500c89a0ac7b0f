// Nightwatch finds the nights when a batch job will run without the input it expects. The rules are
// in rules/, the state is in store.stet, and each address has a file in screens/.
import calls { CallError }
import ./parts/layout { Layout }
import ./screens/calendars
import ./screens/exceptions
import ./screens/files
import ./screens/jobs
import ./screens/one_night
import ./screens/runs
import ./screens/year

view NotFound(error: CallError) at else in Layout {
  <title>"Not found · Nightwatch"</title>
  <div class="empty">
    <h1>{error.message}</h1>
    <a class="button" href="/">"Go to the year"</a>
  </div>
}
