// The dialog for adding a life event, or correcting one.
import icons { Icon }
import locale
import widgets/dialog
import ../event_wording
import ../rules/calendar { EnteredDate }
import ../rules/events { Event, Kind }
import ../rules/family { PersonId, Relation }
import ../rules/mistakes { can_name }
import ../state
import ../wording
import ./person_form { PersonDialog, PersonEdit }

// A new event has no `existing` entry.
pub data EventEdit { kind: Kind, existing: Event? = none }

table date_question(kind: Kind) -> Str {
  :adoption     => "Date of placement"
  :marriage     => "Date of the wedding"
  :divorce      => "Date it became final"
  :lost_other   => "Last day of that coverage"
  :gained_other => "First day of that coverage"
  else          => "Date of the move"
}

table people_question(kind: Kind) -> Str {
  :birth    => "Who was born?"
  :adoption => "Who did you adopt?"
  :marriage => "Your spouse, and any new stepchildren"
  :divorce  => "Your former spouse, and any stepchildren"
  else      => "Who did this happen to?"
}

fn first_named(kind: Kind) -> List<PersonId> {
  if kind is not :marriage | :divorce { return [] }
  state.family.people.filter(person => person.relation == :spouse).map(person => person.id)
}

pub view EventDialog(subject: EventEdit, on.close) {
  var date: EnteredDate? = if subject.existing is some(known) {
    EnteredDate.of(known.date)
  } else {
    none
  }

  var named: List<PersonId> = subject.existing?.named else first_named(subject.kind)
  var newcomer: Relation? = none
  var problem: Text? = none

  fn name(id: PersonId, is_named: Bool) {
    if subject.kind == :birth { @named = [] }
    family.set_listed(edit @named, id, is_named)
    @problem = none
  }

  fn submit() {
    (known, kind, people) = (subject.existing, subject.kind, @named)
    baby = people.first().map(first => state.family.find(first)) else none
    day = (if kind == :birth { baby?.born } else { @date }) else {
      @problem = if kind == :birth { "Choose the baby, or add them." } else { "Enter the date." }
      return
    }

    _ = state.change(form => form.save_event(known, kind, day, people)) catch refusal {
      @problem = wording.refusal(refusal)
      return
    }

    on.close()
  }

  <dialog.Dialog aria-label={event_wording.label(subject.kind)} on.close={on.close()}>
    <hgroup>
      <h2>{event_wording.label(subject.kind)}</h2>
      <p>{event_wording.permits(subject.kind)}</p>
    </hgroup>
    <form on.submit={submit()}>
      if subject.kind != :birth {
        <label>
          {date_question(subject.kind)} <input
            type="date"
            value={edit @date}
            on.input={@problem = none}
          />
        </label>
      }
      if can_name(subject.kind, :child) {
        <PeopleField
          kind={subject.kind}
          named={@named}
          on.name={name(value.0, value.1)}
          on.add={@newcomer = value}
        />
      }
      if @problem is some(message) { <p class="alert danger" role="alert">{message}</p> }
      <footer>
        <button type="button" on.click={on.close()}>"Cancel"</button>
        <button class="primary">"Save event"</button>
      </footer>
    </form>
  </dialog.Dialog>
  if @newcomer is some(relation) {
    <PersonDialog
      subject={PersonEdit { relation }}
      on.save={name(value, true)}
      on.close={@newcomer = none}
    />
  }
}

view PeopleField(kind: Kind, named: [PersonId], on.name: (PersonId, Bool), on.add: Relation) {
  <fieldset>
    <legend>{people_question(kind)}</legend>
    for person in state.family.people if can_name(kind, person.relation) {
      <label>
        if kind == :birth {
          <input
            type="radio"
            name="baby"
            aria-label={person.name}
            checked={named.has(person.id)}
            on.change={on.name((person.id, true))}
          />
          "{person.name}, on {locale.date(person.born)}"
        } else {
          <input
            type="checkbox"
            checked={named.has(person.id)}
            on.change={on.name((person.id, checked))}
          />
          {person.name}
        }
      </label>
    }
    <div class="row">
      for relation in Relation.all
          if can_name(kind, relation) and state.family.has_room_for(relation) {
        <button type="button" class="small" on.click={on.add(relation)}>
          <Icon name={icons.plus}/>
          "Add a {relation.name}"
        </button>
      }
    </div>
  </fieldset>
}
