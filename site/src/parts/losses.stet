// Everyone who loses any coverage, by name. Each loss is in one of the two lists here.
import icons { Icon }
import ../event_wording
import ../rules/statement { Loss }
import ../state
import ../wording

fn is_soon(loss: Loss) -> Bool { loss.event.start() <= state.history.horizon() }

pub view Losses() {
  live soon = state.statement.losses.filter(loss => is_soon(loss))
  live later = state.statement.losses.filter(loss => not is_soon(loss))

  <section class="card stack losses" class.some={not @soon.is_empty()}>
    if @soon.is_empty() {
      <h2><Icon name={icons.shield_check}/>"Nobody loses coverage in the next year"</h2>
    } else {
      <h2><Icon name={icons.triangle_alert}/>"Who loses coverage"</h2>
      <ul class="soon">
        for loss in @soon key "{loss.event.id}-{loss.person.id}" {
          <li>
            <b>{loss.person.name}</b> " {wording.loss(loss)}. "
            <small>"Life event: {event_wording.title(loss.event, state.family)}"</small>
          </li>
        }
      </ul>
    }
    if not @later.is_empty() {
      <ul class="later">
        for loss in @later key "{loss.event.id}-{loss.person.id}" {
          <li>"Later, at 26, {loss.person.name} {wording.loss(loss)}."</li>
        }
      </ul>
    }
  </section>
}
