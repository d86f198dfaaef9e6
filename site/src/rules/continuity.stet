// The next form, set beside the one that was signed, whenever the new form is looked at.
// - Starting it changes nobody's coverage or price, on that day or any later one, until an event on
//   the new form does.
// - If it can be signed, it works out each past day from the plans that the last form gave.
// - If it can be signed, anyone whom it leaves without what the last form gave is among its losses.
import time { Date }
import ./carry
import ./conflicts
import ./coverage
import ./events
import ./family { Person }
import ./filing { Filing }
import ./guarantees
import ./history { History, Step }
import ./household { Household }
import ./plans { Benefit }
import ./statement { Statement }

// Whoever is left off the new form has no plan to lose.
pub proof fn next_form_keeps_every_plan(
  filed: Filing,
  started_on: Date,
  seen_on: Date,
  person: Person,
  benefit: Benefit,
  day: Date,
) {
  require filed.next(started_on) succeeds and started_on <= day
  require is_uneventful_until(filed.next(started_on).history(seen_on), day)
  require filed.form.household.family.people.has(person)

  spec next = filed.next(started_on).history(seen_on)
  spec signed_for = filed.history(started_on).on(day).of(benefit).plan_for(person)
  claim if next.household.family.people.has(person) {
    next.on(day).of(benefit).plan_for(person) == signed_for
  } else {
    signed_for is none
  }

  signed = filed.history(started_on)
  unlisted_steps_are_quiet(signed, Statement(signed))
  unlisted_steps_are_quiet(next, Statement(next))
  only_age_tells(signed, person, benefit, signed.steps_by(started_on), day)
  if next.household.family.people.has(person) {
    only_age_tells(next, person, benefit, 0, day)
  } else {
    prove not signed.on(started_on).covers(person)
    prove not signed.on(started_on).of(benefit).covers(person)
  }
}

pub proof fn next_form_keeps_every_price(
  filed: Filing,
  started_on: Date,
  seen_on: Date,
  benefit: Benefit,
  day: Date,
) {
  require filed.next(started_on) succeeds and started_on <= day
  require is_uneventful_until(filed.next(started_on).history(seen_on), day)
  require not filed.form.household.family.people.is_empty()

  spec (signed, next) = (filed.history(started_on), filed.next(started_on).history(seen_on))
  claim next.on(day).of(benefit).charge(next.household.family)?.price
    == signed.on(day).of(benefit).charge(signed.household.family)?.price

  prove every person in signed.household.family.people {
    signed.on(day).of(benefit).plan_for(person)
      == if next.household.family.people.has(person) {
        next.on(day).of(benefit).plan_for(person)
      } else {
        none
      }
  } by {
    next_form_keeps_every_plan(filed, started_on, seen_on, person, benefit, day)
  }

  prove next.household.family.people.has(signed.household.family.people[0])
  coverage.same_people_cost_the_same(
    signed.on(day).of(benefit),
    signed.household.family,
    next.on(day).of(benefit),
    next.household.family,
  )
}

// `next` has what the edits of the form that was `begun` are proved to keep, and has no conflict.
spec fn is_sound_edit_of(next: History, begun: Household) -> Bool {
  next.household.current == begun.current
    and next.household.earlier == begun.earlier
    and conflicts.has_none(next)
}

// A next form that can be signed works out each past day that it changes from the very plans that
// the last form gave for that day. So its balance has nothing that the last form charged for.
pub proof fn next_form_starts_from_what_was_signed(
  next: History,
  filed: Filing,
  started_on: Date,
  person: Person,
  benefit: Benefit,
  day: Date,
) {
  require filed.next(started_on) succeeds
  require is_sound_edit_of(next, filed.next(started_on).form.household)
  require not is_uneventful_until(next, day) and day <= started_on
  require filed.form.household.family.people.has(person)
  claim next.household.current.of(benefit).plan_for(person)
    == filed.history(started_on).on(day).of(benefit).plan_for(person)

  signed = filed.history(started_on)

  // The day is no earlier than the last change that was carried forward, so none comes after it.
  prove (carry.last_carried_change(signed, started_on) else day) <= day
  if signed.on(day).of(benefit).plan_for(person)
      != signed.on(started_on).of(benefit).plan_for(person) {
    guarantees.every_change_is_listed(signed, Statement(signed), person, benefit, day, started_on)
  }
}

// Whoever the last form covered on a day that the next one changes is covered still, or is among
// its losses. `corrected` is the same person, with any edit to their name or date of birth.
pub proof fn next_form_names_whoever_it_uncovers(
  next: History,
  filed: Filing,
  started_on: Date,
  person: Person,
  corrected: Person,
  benefit: Benefit,
  day: Date,
) {
  require filed.next(started_on) succeeds
  require is_sound_edit_of(next, filed.next(started_on).form.household)
  require not is_uneventful_until(next, day)
  require filed.form.household.family.people.has(person)
    and next.household.family.people.has(corrected)
  require corrected.id == person.id and corrected.relation == person.relation
  require filed.history(started_on).on(day).of(benefit).covers(person)
  require not next.on(day).of(benefit).covers(corrected)
  claim any loss in Statement(next).losses {
    loss.person == corrected and loss.benefits.has(benefit) and loss.event.start() <= day
  }

  signed = filed.history(started_on)
  if day <= started_on {
    next_form_starts_from_what_was_signed(next, filed, started_on, person, benefit, day)
  } else {
    unlisted_steps_are_quiet(signed, Statement(signed))
    only_age_tells(signed, person, benefit, signed.steps_by(started_on), day)
  }

  prove next.household.current.of(benefit).covers(corrected)
  at = guarantees.last_to_change(next, corrected, benefit, 0, next.steps_by(day))
  prove statement.has_loss(Statement(next).losses, next.steps[at], corrected, benefit)
}

// No entered event has changed anything by this day.
pub spec fn is_uneventful_until(history: History, day: Date) -> Bool {
  every change in Statement(history).changes {
    change.event.kind == :aged_out or change.event.start() > day
  }
}

// The step is a 26th birthday, or changes nobody's plan.
pub spec fn is_quiet(history: History, step: Step) -> Bool {
  step.event.kind == :aged_out or every person in history.household.family.people {
    every benefit: Benefit {
      step.before.of(benefit).plan_for(person) == step.after.of(benefit).plan_for(person)
    }
  }
}

pub proof fn unlisted_steps_are_quiet(history: History, listed: Statement) {
  require listed == Statement(history)
  claim every step in history.steps {
    is_quiet(history, step) or any change in listed.changes { change.event == step.event }
  }

  prove every step in history.steps {
    every person in history.household.family.people {
      every benefit: Benefit { statement.has_change(listed.changes, step, person, benefit) }
    }
  }
}

// While no entered event changes a person's plan, they keep it until they're too old.
pub proof fn only_age_tells(
  history: History,
  person: Person,
  benefit: Benefit,
  from: Size,
  day: Date,
) {
  require history.household.family.people.has(person) and from <= history.steps_by(day)
  require every event in history.household.events { event.kind != :aged_out }
  require every at in from..history.steps_by(day) { is_quiet(history, history.steps[at]) }
  claim history.on(day).of(benefit).plan_for(person)
    == if person.is_too_old(day) {
      none
    } else {
      history.after_steps(from).of(benefit).plan_for(person)
    }

  if person.is_too_old(day) {
    guarantees.no_child_is_covered_past_the_age_limit(history, person, benefit, day)
  } else if history.on(day).of(benefit).plan_for(person)
      != history.after_steps(from).of(benefit).plan_for(person) {
    step = history.steps[
      guarantees.last_to_change(history, person, benefit, from, history.steps_by(day))
    ]
    prove is_quiet(history, step)
    prove step.event.kind == :aged_out and step.is_permitted(history.household)
    prove step.event.named.has(person.id)
    prove step.event == events.aging_out(person)
  }
}
