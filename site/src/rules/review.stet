// Carries the guarantees from the saved form to the lists that the review draws, which stop at the
// horizon.
import time { Date }
import ./family { Person }
import ./filing { Filing }
import ./guarantees { includes }
import ./handbook
import ./history { History }
import ./plans { Benefit }
import ./statement { Change, Loss, Period, Statement }

// Each change that's drawn has its event in the table of events. That's a 26th birthday, or else it
// was entered, and is in time as of the signature or, for a draft, as of today.
pub proof fn every_drawn_change_is_in_time(
  filed: Filing,
  today: Date,
  history: History,
  listed: Statement,
  change: Change,
) {
  require history == filed.history(today) and listed == Statement(history)
  require listed.changes_by(history.horizon()).has(change)

  spec event = change.event
  spec days_allowed = if event.kind is :birth | :adoption | :divorce { 60 } else { 30 }
  claim listed.events_by(history.horizon()).has(event) and filed.form.household.has_event(event)
  claim event.kind == :aged_out
    or 0 <= time.days_between(event.date, filed.signed_on() else today) <= days_allowed

  guarantees.every_change_is_permitted(history, listed)
}

// If someone's plan differs between two days up to the horizon, their statement has a row in
// between.
pub proof fn every_change_is_drawn(
  history: History,
  listed: Statement,
  person: Person,
  benefit: Benefit,
  early: Date,
  late: Date,
) {
  require listed == Statement(history) and history.household.family.people.has(person)
  require early <= late <= history.horizon()
  require history.on(early).of(benefit).plan_for(person)
    != history.on(late).of(benefit).plan_for(person)
  claim any change in listed.changes_for(person, benefit, history.horizon()) {
    early < change.event.start() <= late
  }

  guarantees.every_change_is_listed(history, listed, person, benefit, early, late)
}

// No event has two rows for one person's benefit, or names one person twice among the losses.
pub proof fn nothing_is_drawn_twice(
  filed: Filing,
  today: Date,
  history: History,
  listed: Statement,
  person: Person,
  benefit: Benefit,
  horizon: Date,
) {
  require history == filed.history(today) and listed == Statement(history)
  claim listed.changes_by(horizon).all_distinct(statement.change_key)
  claim listed.changes_for(person, benefit, horizon).all_distinct(statement.change_key)
  claim (listed.losses_by(horizon) + listed.losses_after(horizon)).all_distinct(statement.loss_key)

  prove history.household.has_distinct_ids()

  permutation_distinct(
    listed.losses_by(horizon) + listed.losses_after(horizon),
    listed.losses,
    statement.loss_key,
  )
}

// The tables leave out nothing that the employee chose.
pub proof fn only_birthdays_are_cut_off(history: History, listed: Statement, change: Change) {
  require listed == Statement(history) and listed.changes.has(change)
  require not listed.changes_by(history.horizon()).has(change)
  claim change.event.kind == :aged_out and change.after is none

  guarantees.every_change_is_permitted(history, listed)
}

// The page says "Later, at 26" of each of these, and asks for no tick.
pub proof fn every_later_loss_is_a_birthday(history: History, listed: Statement, loss: Loss) {
  require listed == Statement(history) and listed.losses_after(history.horizon()).has(loss)
  claim loss.event.kind == :aged_out and loss.event.named.has(loss.person.id)

  prove listed.losses.has(loss)

  if history.steps.first_where(step => loss.comes_of(step)) is some(step) {
    prove step.event.kind == :aged_out
    (family, benefit) = (history.household.family, loss.benefits[0])
    prove loss.benefits.has(benefit) and family.people.has(loss.person)
    prove handbook.permits(
      step.event,
      family,
      loss.person,
      benefit,
      step.before.of(benefit),
      step.after.of(benefit),
    )
  }
}

// The price table has a row for every day up to the horizon.
pub proof fn every_day_has_a_price(history: History, listed: Statement, day: Date) {
  require listed == Statement(history) and day <= history.horizon()

  spec rows = listed.periods_by(history.horizon())
  claim statement.runs_in_order(rows)
  claim any row in rows { includes(rows, row, day) }

  guarantees.every_day_has_one_period(history, listed, day)
}

// That row has the plan that's held that day, at the price of the tier that fits those who are on
// it.
pub proof fn every_drawn_price_is_right(
  history: History,
  listed: Statement,
  row: Period,
  benefit: Benefit,
  day: Date,
) {
  require listed == Statement(history) and day <= history.horizon()
  require listed.periods_by(history.horizon()).has(row)
  require includes(listed.periods_by(history.horizon()), row, day)

  spec family = history.household.family
  spec election = history.on(day).of(benefit)
  spec covered = family.people.filter(person => election.covers(person))
  claim match row.coverage.of(benefit).charge(family) {
    some(charge) => charge.tier.matches(covered)
      and charge.price == charge.plan.monthly_price(charge.tier)
      and every person in covered { election.plan_for(person) == charge.plan }
    none => covered.is_empty()
  }

  guarantees.every_tier_matches(history, listed, row, benefit, day)
}
