// The form, which is saved in this browser, and everything that follows from it today.
import locale
import router
import storage
import time { Date }
import widgets/dialog
import widgets/toasts
import ./examples { Example }
import ./rules/filing { Consent, Filing, NotYet }
import ./rules/form { Form }
import ./rules/reopening { Risks }
import ./rules/repayment { Repayment }
import ./rules/statement { Statement }
import ./wording

live saved = storage.slot("benefits-change-form", Filing())

pub var today = local_date()

pub live form = @saved.value.form
pub live is_unreadable = @saved.is_unreadable
pub live signed_on = @saved.value.signed_on()
pub live can_change_repayment = @saved.value.can_change_repayment(@today)
pub live repayment_changed_on = @saved.value.repayment_changed_on()
pub live household = @form.household
pub live family = @household.family
pub live history = @saved.value.history(@today)
pub live statement = Statement(@history)
pub live payroll = @saved.value.payroll(@today)

pub fn change<R: Owned, E>(make_change: pure fn(edit Form) -> R fails E) -> R fails E {
  @saved.change(filed => {
    var edited = copy filed.form
    answer = make_change(edit edited)
    filed.update(edited)
    answer
  })
}

// This reads the clock again, since a deadline may have passed in the last minute.
pub fn sign(consent: Consent) {
  day = local_date()
  @today = day
  @saved.change(filed => filed.sign(consent, day))
}

pub fn change_repayment(repayment: Repayment) {
  day = local_date()
  @today = day
  @saved.change(filed => filed.change_repayment(repayment, day))
}

// A yes counts only for the form that was asked about, which another tab may have changed
// meanwhile.
pub fn confirm(question: Str, detail: Str, accept: Str, is_destructive: Bool = true) -> Bool {
  asked_about = copy @saved.value
  if not await dialog.confirm(
    question,
    detail: detail,
    accept: accept,
    is_destructive: is_destructive,
  ) {
    return false
  }

  if @saved.value == asked_about { return true }
  toasts.show("This form was changed in another tab, so that wasn't done.", kind: :warning)
  false
}

fn warning_for(risks: Risks) -> Text {
  var text = ""
  for forfeit in risks.forfeits {
    text.add("{forfeit.person.name} would lose {wording.benefits(forfeit.benefits)} coverage. ")
  }

  text.add("Your signature will be removed, along with any change whose deadline has passed. ")
  if risks.has_reached_payroll {
    text.add("If this form was handed in, signing again can count the same days twice. ")
  }

  "{text}If you've already handed this form in, use “Start my next form” instead."
}

pub action reopen() {
  skip if running

  // A deadline or a payday can pass while the question is open, and then it's asked again.
  loop {
    risks = reopening.risks(@saved.value, local_date())
    detail = warning_for(risks)
    if not await confirm("Reopen this form?", detail, "Reopen", is_destructive: false) { return }
    @today = local_date()
    if reopening.risks(@saved.value, @today) == risks { break }
  }

  @saved.change(filed => filed.withdraw_signature())
}

fn explain(reason: NotYet) -> Text {
  match reason {
    :unsigned => "Sign this form before you start the next one."
    :pending(day) => "A change that you signed for has yet to start. You can start your next form on {locale.date(day)}."
  }
}

pub action start_next() {
  skip if running

  {
    // If it's too soon, the employee is told so without being asked anything.
    _ = @saved.value.next(local_date())
    detail = "Print it first, since its statement will be gone. Your next form starts from the coverage that this one gives you today."
    if not await confirm("Have you handed this form in?", detail, "Yes, I handed it in") { return }
    day = local_date()
    @today = day
    @saved.change(filed => filed = (copy filed).next(day))
    router.push("/family")
  } catch reason {
    toasts.show(explain(reason), kind: :warning, duration: 12s)
  }
}

// Puts an example in place of the form, or else a blank one. Returns false if the person declines.
pub fn replace_with(example: Example?) -> Bool {
  if @family.people.first() is some(employee) {
    question = "Erase {employee.name}'s form?"
    detail = "The family, the events and the choices on it will be gone from this browser."
    if not await confirm(question, detail, "Erase it") { return false }
  }

  day = @today
  change(it => if example is some(chosen) {
    examples.fill(edit it, chosen, day)
  } else {
    it.clear()
  })

  true
}

fn local_date() -> Date {
  locale.local_date(Clock.now()) else panic("the device's clock is outside the calendar")
}

// A deadline can pass while the page is open.
task follow_the_date {
  loop {
    await sleep(1m)
    @today = local_date()
  }
}
