// The form together with its signature. This is what's saved.
import json { Json }
import time { Date }
import ./carry
import ./conflicts { Conflict }
import ./family { name_key }
import ./form { Form }
import ./harms
import ./history { History }
import ./paydays { Payday }
import ./payroll { Paycheck, Payroll }
import ./plans { Usd }
import ./repayment { Repayment, RepaymentChange }
import ./statement { Loss, Statement }
import ./upgrades { FilingV1 }

// What a signature adds to a form. Whatever removes the signature removes all of this.
pub data Signing { day: Date, repayment_change: RepaymentChange? = none }

pub type Filing { pub readonly form: Form = Form(), signing: Signing? = none }

pub Filing is Json {
  is_saved = true
  version = 2
  fn upgrade(take old: FilingV1) -> Filing { Filing { form: old.form, signing: old.signing() } }
}

pub fn Filing.new() -> Filing { Filing {} }

pub fn Filing.signed_on(self) -> Date? { @signing?.day }

// The last day on which the way of paying was changed under this signature.
pub fn Filing.repayment_changed_on(self) -> Date? {
  claim result is none or @signed_on() is not none

  @signing?.repayment_change?.day
}

// A signature stops the clock, so a form that's signed in time keeps its changes.
pub fn Filing.history(self, today: Date) -> History {
  claim result.household == @form.household and result.wishes == @form.wishes
  claim if @signed_on() is some(day) { result.as_of == day } else { result.as_of == today }

  History(@form.household, @form.wishes, @signed_on() else today)
}

pub fn Filing.payroll(self, today: Date) -> Payroll {
  claim result.history == @history(today)
  claim (result.terms == :installments) == (@form.repayment == :installments)
  claim if @repayment_changed_on() is none { result.terms is :installments | :at_once(0) }

  Payroll(@history(today), @form.repayment.terms(change: @signing?.repayment_change))
}

// Any edit removes the signature. Only `change_repayment` can change a form and keep it.
pub fn Filing.update(edit self, take edited: Form) {
  claim @form == edited
  claim @signed_on() is none or (@signed_on() == old @signed_on() and @form == old @form)
  claim if @form == old @form { @signed_on() == old @signed_on() }
  claim if @form == old @form { @repayment_changed_on() == old @repayment_changed_on() }

  if edited != @form { self = Filing { form: edited } }
}

pub fn Filing.can_change_repayment(self, today: Date) -> Bool {
  claim result
    == (@signed_on() is not none and any payday: Payday {
      time.days_between(today, paydays.date_of(payday)) >= 5
        and @payroll(today).paycheck(payday).settlement > 0
    })

  if @signed_on() is none { return false }
  paid = @payroll(today)
  paid.balance > 0 and paid.settled_before(paid.reached_by_choice(today)) < paid.balance
}

// This does nothing unless the form offers the choice, since another tab may have just reopened it.
pub fn Filing.change_repayment(edit self, repayment: Repayment, today: Date) {
  claim if (old self).can_change_repayment(today) and repayment != old @form.repayment {
    @form.repayment == repayment and @repayment_changed_on() == today
  } else {
    identical(self, old self)
  }

  claim @signed_on() == old @signed_on()
  claim @form.household == old @form.household and @form.wishes == old @form.wishes

  // However much later the form is opened, nobody's coverage has changed, and nor has what's owed.
  claim every later: Date { @history(later) == (old self).history(later) }
  claim every later: Date {
    if @payroll(later) returns now and (old self).payroll(later) returns was {
      now.balance == was.balance and now.reached == was.reached
    }
  }

  // No paycheck that's past or under five days away changes.
  claim every payday: Payday {
    if time.days_between(today, paydays.date_of(payday)) < 5
        and @payroll(today) returns now
        and (old self).payroll(today) returns was {
      now.paycheck(payday) == was.paycheck(payday)
    }
  }

  if not @can_change_repayment(today) or repayment == @form.repayment { return }
  paid = @payroll(today)
  change = RepaymentChange {
    day: today,
    paychecks_missed: paid.reached_by_choice(today) - paid.reached,
  }

  @form.set_repayment(repayment)
  if edit @signing is some(signing) { signing.repayment_change = change }
}

pub fn Filing.withdraw_signature(edit self) {
  claim @signed_on() is none and @form == old @form

  @signing = none
}

pub type NotYet = unsigned | pending(first_day: Date)

// The draft that follows this form, once it has been handed in.
pub fn Filing.next(self, today: Date) -> Filing {
  spec signed = @history(today)
  spec has_started = every change in Statement(signed).changes {
    change.event.kind == :aged_out or change.event.start() <= today
  }

  claim succeeds == (@signed_on() is not none and has_started)
  claim if fails :pending(day) { day == carry.next_form_opens_on(signed) }
  claim if succeeds {
    result.signed_on() is none
      and result.form.is_next()
      and result.form.household == carry.forward(@payroll(today), today)
  }

  claim if succeeds {
    result.form.repayment == :installments
      and @payroll(today)
        .is_kept_by(result.form.household.adjustments(), result.form.household, today)
  }

  if @signed_on() is none { fail NotYet.unsigned }
  if carry.next_form_opens_on(@history(today)) is some(day) and today < day {
    fail NotYet.pending(day)
  }

  Filing { form: @form.carried_forward(@payroll(today), today) }
}

// What the employee was shown, and how they answered.
pub data Consent {
  shown: Statement,
  paychecks: List<Paycheck>,
  acknowledged: List<Loss>,
  // The back premium that they ticked.
  agreed_to_owe: Usd?,
  typed_name: Text,
}

pub type Unsigned =
  | outdated
  | conflict(Conflict)
  | no_changes
  | unacknowledged(name: Text)
  | unacknowledged_debt(amount: Usd)
  | wrong_name(expected: Text)

pub fn Filing.sign(edit self, consent: Consent, today: Date) {
  spec as_of_today = History(old @form.household, old @form.wishes, today)
  spec horizon = as_of_today.horizon()
  spec has_changes = any change in consent.shown.changes { change.event.start() <= horizon }
  spec has_ticks = every loss in consent.shown.losses {
    loss.event.start() > horizon or consent.acknowledged.has(loss)
  }

  spec has_name = old @form.household.family.people.first() is some(signer)
    and name_key(consent.typed_name) == name_key(signer.name)
  spec is_sound = conflicts.has_none(as_of_today)
  spec pay = Payroll(as_of_today, (old @form.repayment).terms())
  spec is_current = consent.shown == Statement(as_of_today) and consent.paychecks == pay.listed()
  spec has_amount = pay.balance <= 0 or consent.agreed_to_owe == pay.balance
  claim @form == old @form
  claim @signed_on() == if succeeds { some(today) } else { old @signed_on() }
  claim @repayment_changed_on() == if succeeds { none } else { old @repayment_changed_on() }
  claim if succeeds { is_current }
  claim if succeeds {
    has_changes and has_ticks and has_amount and has_name and is_sound
  }

  claim if is_current and has_changes and has_ticks and has_amount and has_name and is_sound {
    succeeds
  }

  claim if succeeds { harms.spares_the_unborn(as_of_today, consent.shown.changes) }
  claim if succeeds {
    harms.waits_for_the_wedding(as_of_today, consent.shown.changes)
  }

  // However much later the form is opened, it shows the statement and the paychecks that were
  // signed.
  claim if succeeds {
    every later: Date { Statement(@history(later)) == consent.shown }
  }

  claim if succeeds {
    every later: Date { @payroll(later) == pay }
  }

  history = History(@form.household, @form.wishes, today)
  if Statement(history) != consent.shown { fail Unsigned.outdated }
  paid = Payroll(history, @form.repayment.terms())
  prove paid == pay
  if paid.listed() != consent.paychecks { fail Unsigned.outdated }
  if conflicts.first(history) is some(conflict) { fail Unsigned.conflict(conflict) }
  employee = @form.household.family.people.first() else fail Unsigned.no_changes
  changes = consent.shown.changes_by(history.horizon())
  prove changes.is_empty() != has_changes
  if changes.is_empty() { fail Unsigned.no_changes }
  for loss in consent.shown.losses_by(history.horizon()) {
    prove consent.shown.losses.has(loss) and loss.event.start() <= horizon
    if not consent.acknowledged.has(loss) { fail Unsigned.unacknowledged(loss.person.name) }
  }

  if paid.balance > 0 and consent.agreed_to_owe != paid.balance {
    fail Unsigned.unacknowledged_debt(paid.balance)
  }

  if name_key(consent.typed_name) != name_key(employee.name) {
    fail Unsigned.wrong_name(employee.name)
  }

  proof harms.nobody_is_covered_unborn(history, consent.shown)
  proof harms.no_spouse_is_covered_unwed(history, consent.shown)
  @signing = Signing { day: today }
}
