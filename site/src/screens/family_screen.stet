// Step 1: the employee and their family.
import avatar { Avatar }
import icons { Icon }
import locale
import widgets/toasts
import ../parts/frame { Layout, StagePage }
import ../parts/person_form { PersonDialog, PersonEdit, PersonForm }
import ../rules/events
import ../rules/family { Person, PersonId, age_limit }
import ../rules/form { InUse }
import ../state
import ../wording

view FamilyScreen() at "/family" in Layout {
  var editing: PersonEdit? = none

  <StagePage
    stage={:family}
    hint="List everyone who's on your insurance or could be, including a new baby, a new spouse, or a former spouse who's still covered."
  >
    if state.family.people.is_empty() {
      <section class="card stack">
        <h2>"Start with yourself"</h2>
        <PersonForm
          subject={PersonEdit { relation: :employee }}
          on.save={Window.focus("add-spouse")}
        />
      </section>
    } else {
      <ul class="entries" tabindex="-1" aria-label="Your family">
        for person in state.family.people {
          <PersonRow
            person={person}
            on.edit={@editing = PersonEdit { relation: person.relation, existing: person }}
          />
        }
      </ul>
      <div class="row">
        if state.family.has_room_for(:spouse) {
          <button id="add-spouse" on.click={@editing = PersonEdit { relation: :spouse }}>
            <Icon name={icons.plus}/>"Add a spouse"
          </button>
        }
        <button on.click={@editing = PersonEdit { relation: :child }}>
          <Icon name={icons.plus}/>"Add a child"
        </button>
      </div>
    }
    if @editing is some(subject) {
      <PersonDialog subject={subject} on.close={@editing = none}/>
    }
  </StagePage>
}

fn explain(reason: InUse) -> Text {
  match reason {
    :still_covered(name) if state.form.is_next() => "{name} is on your current coverage, which only a life event can end. If that was a slip, start over, which forgets what earlier forms still take from your paychecks."
    :still_covered(name) => "{name} is on your current coverage, which only a life event can end. If that was a slip, untick them in step 2."
    :still_named(name) => "{name} is part of a life event. Change or remove that event first."
  }
}

view PersonRow(person: Person, on.edit) {
  fn remove(id: PersonId) {
    state.change(form => form.remove_person(id)) catch reason {
      toasts.show(explain(reason), kind: :warning, duration: 12s)
    }
  }

  <li class="card entry">
    <Avatar name={person.name}/>
    <div>
      <h2>{person.name}</h2>
      <p>
        "{person.relation.label} · born {locale.date(person.born)} · {wording.age(person, state.today)}"
      </p>
      <AgeWarning person={person}/>
    </div>
    <button class="ghost icon" aria-label="Edit {person.name}" on.click={on.edit()}>
      <Icon name={icons.pencil}/>
    </button>
    if person.relation != :employee {
      <button class="ghost icon" aria-label="Remove {person.name}" on.click={remove(person.id)}>
        <Icon name={icons.trash_2}/>
      </button>
    }
  </li>
}

// This appears from a child's 25th birthday.
view AgeWarning(person: Person) {
  if person.relation == :child and person.born.months_until(state.today) / 12 >= age_limit - 1 {
    verb = if person.is_too_old(state.today) { "Aged" } else { "Ages" }
    <span class="badge warning">
      "{verb} out after {wording.last_day(events.aging_out(person))}"
    </span>
  }
}
