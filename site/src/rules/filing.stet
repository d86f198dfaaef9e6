// The form together with its signature. This is what's saved.
import json { Json }
import time { Date }
import unicode
import ./form { Form }
import ./history { History }
import ./statement { Loss, Statement }

pub type Filing { pub readonly form: Form = Form(), pub readonly signed_on: Date? = none }

pub Filing is Json

pub fn Filing.new() -> Filing { Filing {} }

// A signature stops the clock, so a form that's signed in time keeps its changes.
pub fn Filing.history(self, today: Date) -> History {
  History(@form.household, @form.wishes, @signed_on else today)
}

// A signature never stays on a form that has changed since.
pub fn Filing.update(edit self, take edited: Form) {
  claim @form == edited
  claim @signed_on is none or (@signed_on == old @signed_on and @form == old @form)

  if edited != @form { self = Filing { form: edited } }
}

pub fn Filing.withdraw_signature(edit self) { @signed_on = none }

// What the employee was shown, and how they answered.
pub data Consent { shown: Statement, acknowledged: List<Loss>, typed_name: Text }

pub type Unsigned = outdated | no_changes | unacknowledged(name: Text) | wrong_name(expected: Text)

pub fn Filing.sign(edit self, consent: Consent, today: Date) {
  spec as_of_today = History(old @form.household, old @form.wishes, today)
  claim @form == old @form
  claim @signed_on == if succeeds { some(today) } else { old @signed_on }
  claim if succeeds { consent.shown == Statement(as_of_today) }
  claim if succeeds {
    every loss in consent.shown.losses {
      loss.event.start() > as_of_today.horizon() or consent.acknowledged.has(loss)
    }
  }

  history = History(@form.household, @form.wishes, today)
  if Statement(history) != consent.shown { fail Unsigned.outdated }
  employee = @form.household.family.people.first() else fail Unsigned.no_changes
  if consent.shown.changes_by(history.horizon()).is_empty() { fail Unsigned.no_changes }
  for loss in consent.shown.losses_by(history.horizon()) {
    if not consent.acknowledged.has(loss) { fail Unsigned.unacknowledged(loss.person.name) }
  }

  if unicode.name_key(consent.typed_name) != unicode.name_key(employee.name) {
    fail Unsigned.wrong_name(employee.name)
  }

  @signed_on = today
}
