// Step 3: the dated life events.
import icons { Icon }
import locale
import ../event_wording
import ../parts/event_dialog { EventDialog, EventEdit }
import ../parts/event_heading { EventHeading }
import ../parts/frame { Layout, StagePage }
import ../rules/events { Event, Kind }
import ../state

action remove(event: Event) {
  skip if running

  (id, detail) = (event.id, "The changes that you chose under it will go too.")
  if not state.form.wishes.has_any(id)
      or await state.confirm("Remove this event?", detail, "Remove") {
    state.change(form => form.remove_event(id))
  }
}

view EventsScreen() at "/events" in Layout {
  var editing: EventEdit? = none

  <StagePage
    stage={:events}
    hint="Outside the yearly enrollment period, only a life event lets you change your insurance, and only for 30 or 60 days afterward."
  >
    if not state.household.events.is_empty() {
      <ul class="entries" tabindex="-1" aria-label="Your life events">
        for entered in state.household.events.sorted_by(it => it.date) {
          <EventRow
            entered={entered}
            on.edit={@editing = EventEdit { kind: entered.kind, existing: entered }}
          />
        }
      </ul>
      <h2>"Did anything else happen?"</h2>
    }
    <div class="kinds">
      for kind in Kind.all if kind != :aged_out {
        <button class="plain card entry" on.click={@editing = EventEdit { kind }}>
          <span class="emblem"><Icon name={event_heading.icon(kind)}/></span>
          {event_wording.label(kind)}
        </button>
      }
    </div>
    if @editing is some(subject) {
      <EventDialog subject={subject} on.close={@editing = none}/>
    }
  </StagePage>
}

view EventRow(entered: Event, on.edit) {
  title = event_wording.title(entered, state.family)

  <li class="card stack">
    <EventHeading event={entered}>
      <button class="ghost icon" aria-label="Edit {title}" on.click={on.edit()}>
        <Icon name={icons.pencil}/>
      </button>
      <button class="ghost icon" aria-label="Remove {title}" on.click={remove(entered)}>
        <Icon name={icons.trash_2}/>
      </button>
    </EventHeading>
    <p class="effect">{effect(entered)}</p>
  </li>
}

fn effect(event: Event) -> Text {
  permits = event_wording.permits(event.kind)
  if event.kind == :moved_nearby { return permits }
  match event.status(state.today) {
    :open if state.household.is_moot(event, state.today) =>
      "This {event_wording.why_moot(event, state.household, state.today)}"
    :open => "{permits} Changes start on {locale.date(event.start())}."
    :upcoming => "This hasn't happened yet. Come back on the day, and its choices will be open."
    :closed => "It's too late for this event to change anything on this form."
  }
}
