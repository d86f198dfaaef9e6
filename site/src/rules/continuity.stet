// Starting the next form changes nobody's coverage or price, on that day or any later one, until an
// event on the new form does. That holds whenever the new form is looked at.
import time { Date }
import ./family { Person }
import ./filing { Filing }
import ./history { History }
import ./plans { Benefit }
import ./statement { Statement }

// Whoever is left off the new form has no plan to lose.
pub proof fn next_form_keeps_every_plan(
  filed: Filing,
  started_on: Date,
  seen_on: Date,
  person: Person,
  benefit: Benefit,
  day: Date,
) {
  require filed.signed_on is not none and started_on <= day
  require is_uneventful_until(filed.next(started_on).history(seen_on), day)
  require filed.form.household.family.people.has(person)

  spec next = filed.next(started_on).history(seen_on)
  spec signed_for = filed.history(started_on).on(day).of(benefit).plan_for(person)
  claim if next.household.family.people.has(person) {
    next.on(day).of(benefit).plan_for(person) == signed_for
  } else {
    signed_for is none
  }
}

pub proof fn next_form_keeps_every_price(
  filed: Filing,
  started_on: Date,
  seen_on: Date,
  benefit: Benefit,
  day: Date,
) {
  require filed.signed_on is not none and started_on <= day
  require is_uneventful_until(filed.next(started_on).history(seen_on), day)
  require not filed.form.household.family.people.is_empty()

  spec (signed, next) = (filed.history(started_on), filed.next(started_on).history(seen_on))
  claim next.on(day).of(benefit).charge(next.household.family)?.price
    == signed.on(day).of(benefit).charge(signed.household.family)?.price
}

// No entered event has changed anything by this day.
spec fn is_uneventful_until(history: History, day: Date) -> Bool {
  every change in Statement(history).changes {
    change.event.kind == :aged_out or change.event.start() > day
  }
}
