// An event's picture, title and deadline.
import icons { Icon }
import locale
import time
import ../event_wording
import ../rules/events { Event, Kind }
import ../state

// With this few days left, a deadline is shown as a warning.
const urgent_days = 7

pub table icon(kind: Kind) -> icons.Drawing {
  :aged_out     => icons.cake
  :birth        => icons.baby
  :adoption     => icons.hand_heart
  :marriage     => icons.gem
  :divorce      => icons.split
  :moved_out    => icons.truck
  :moved_in     => icons.map_pin
  :moved_nearby => icons.house
  :lost_other   => icons.shield_off
  :gained_other => icons.shield_plus
}

fn tone(event: Event) -> Literal {
  deadline = event.deadline() else return "warning"
  match event.status(state.today) {
    :upcoming => "primary"
    :closed => "danger"
    :open if time.days_between(state.today, deadline) <= urgent_days => "warning"
    :open => "success"
  }
}

pub view EventHeading(event: Event, children: view()) {
  <header class="entry">
    <span class="emblem"><Icon name={icon(event.kind)}/></span>
    <div>
      <h2>{event_wording.title(event, state.family)}</h2>
      <p class="dates">
        {locale.date(event.date)}
        if event.deadline() is some(deadline) {
          " · " <span class="whole">"deadline {locale.date(deadline)}"</span>
        }
        " "
        <span class="badge {tone(event)}">{event_wording.time_left(event, state.today)}</span>
      </p>
    </div>
    children()
  </header>
}
