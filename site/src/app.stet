// A form for changing workplace insurance after a life event. The rules are in rules/, the saved
// form is in state.stet, and each screen has a file in screens/.
import calls { CallError }
import ./parts/frame { Layout }
import ./screens/changes_screen
import ./screens/coverage_screen
import ./screens/events_screen
import ./screens/family_screen
import ./screens/handbook_screen
import ./screens/review_screen
import ./screens/welcome_screen

view NotFound(error: CallError) at else in Layout {
  <title>"Not found"</title>
  <div class="empty">
    <h1>{error.message}</h1>
    <a class="button" href="/">"Go to the start"</a>
  </div>
}
