// The fields for adding a person, or correcting one.
import widgets/dialog
import ../rules/calendar { EnteredDate }
import ../rules/family { Person, PersonId, Relation }
import ../state
import ../wording

// A new person has no `existing` entry.
pub data PersonEdit { relation: Relation, existing: Person? = none }

pub view PersonForm(subject: PersonEdit, on.save: PersonId, children: view()) {
  var name: Text = subject.existing?.name else ""
  var born: EnteredDate? = subject.existing?.born
  var problem: Text? = none

  fn submit() {
    date = @born else {
      @problem = "Enter a date of birth."
      return
    }

    if date > state.today {
      @problem = "That date is in the future. You can add a baby from the day of the birth."
      return
    }

    (known, typed, relation) = (subject.existing, @name, subject.relation)
    id = state.change(form => form.save_person(known, typed, relation, date)) catch refusal {
      @problem = wording.refusal(refusal)
      return
    }

    on.save(id)
  }

  <form on.submit={submit()} on.input={@problem = none}>
    <label>"Full name" <input value={edit @name} autocomplete="off" maxlength="80"/></label>
    <label>"Date of birth" <input type="date" value={edit @born}/></label>
    if @problem is some(message) { <p class="alert danger" role="alert">{message}</p> }
    <footer>
      children()
      <button class="primary">"Save"</button>
    </footer>
  </form>
}

pub view PersonDialog(subject: PersonEdit, on.save: PersonId, on.close) {
  live title = if subject.existing is some(person) {
    "Edit {person.name}"
  } else {
    "Add a {subject.relation.name}"
  }

  <dialog.Dialog aria-label={@title} on.close={on.close()}>
    <h2>{@title}</h2>
    <PersonForm
      subject={subject}
      on.save={
        on.save(value)
        on.close()
      }
    >
      <button type="button" on.click={on.close()}>"Cancel"</button>
    </PersonForm>
  </dialog.Dialog>
}
