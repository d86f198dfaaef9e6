// Everyone who loses any coverage, by name. Each loss is in one of the two lists here.
import icons { Icon }
import ../event_wording
import ../state
import ../wording

pub view Losses() {
  live soon = state.statement.losses_by(state.history.horizon())
  live later = state.statement.losses_after(state.history.horizon())

  <section class="card stack losses" class.some={not @soon.is_empty()}>
    if @soon.is_empty() {
      <h2><Icon name={icons.shield_check}/>"Nobody loses coverage in the next year"</h2>
    } else {
      <h2><Icon name={icons.triangle_alert}/>"Who loses coverage"</h2>
      <ul class="soon">
        for loss in @soon key "{loss.event.id}-{loss.person.id}" {
          <li>
            <b>{loss.person.name}</b> " {wording.loss(loss, state.history)}. "
            <small>"Life event: {event_wording.title(loss.event, state.family)}"</small>
          </li>
        }
      </ul>
    }
    if not @later.is_empty() {
      <ul class="later">
        for loss in @later key "{loss.event.id}-{loss.person.id}" {
          <li>"Later, at 26, {loss.person.name} {wording.loss(loss, state.history)}."</li>
        }
      </ul>
    }
  </section>
}
