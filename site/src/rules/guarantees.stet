// The form's rules, proved for every household, every set of wishes and every day.
import time { Date }
import ./events { Event }
import ./family { Person }
import ./handbook
import ./history { History }
import ./plans { Benefit }
import ./statement { Change, Loss, Period, Statement }

// Every change names an event that permits it, and whose deadline hasn't passed.
pub proof fn every_change_is_permitted(history: History, listed: Statement) {
  require listed == Statement(history)

  spec home = history.household
  claim every change in listed.changes {
    home.has_event(change.event)
      and change.event.status(history.as_of) == :open
      and any step in history.steps {
        change == statement.change_of(step, change.person, change.benefit)
          and handbook.permits(
            change.event,
            home.family,
            change.person,
            change.benefit,
            step.before.of(change.benefit),
            step.after.of(change.benefit),
          )
      }
  }
}

// If someone's plan differs between two days, the statement has a change for them in between.
pub proof fn every_change_is_listed(
  history: History,
  listed: Statement,
  person: Person,
  benefit: Benefit,
  early: Date,
  late: Date,
) {
  require listed == Statement(history) and history.household.family.people.has(person)
  require early <= late
  require history.on(early).of(benefit).plan_for(person)
    != history.on(late).of(benefit).plan_for(person)
  claim any change in listed.changes {
    change.person == person and change.benefit == benefit and early < change.event.start() <= late
  }

  at = last_to_change(history, person, benefit, history.steps_by(early), history.steps_by(late))
  prove listed.changes.has(statement.change_of(history.steps[at], person, benefit))
}

// A listed change goes from the person's plan on the day before to their plan on the day itself,
// unless it follows on from another change that's listed for that day, or leads into one.
pub proof fn every_change_is_real(history: History, listed: Statement, change: Change, eve: Date) {
  require listed == Statement(history) and listed.changes.has(change)
  require time.days_between(eve, change.event.start()) == 1

  spec (person, benefit, day) = (change.person, change.benefit, change.event.start())
  claim change.before != change.after
  claim change.before == history.on(eve).of(benefit).plan_for(person)
    or any other in listed.changes {
      is_about(other, person, benefit, day) and other.after == change.before
    }

  claim change.after == history.on(day).of(benefit).plan_for(person)
    or any other in listed.changes {
      is_about(other, person, benefit, day) and other.before == change.after
    }

  if history.steps.find_where(step => change == statement.change_of(step, person, benefit))
      is some(at) {
    if change.before != history.on(eve).of(benefit).plan_for(person) {
      previous = last_to_change(history, person, benefit, history.steps_by(eve), at)
      prove listed.changes.has(statement.change_of(history.steps[previous], person, benefit))
      prove history.steps[previous].event.start() == day
    }

    if change.after != history.on(day).of(benefit).plan_for(person) {
      next = first_to_change(history, person, benefit, at + 1, history.steps_by(day))
      prove listed.changes.has(statement.change_of(history.steps[next], person, benefit))
    }
  }
}

spec fn is_about(change: Change, person: Person, benefit: Benefit, day: Date) -> Bool {
  change.person == person and change.benefit == benefit and change.event.start() == day
}

// Whoever is covered on one day and not on a later one is named among the losses in between.
pub proof fn every_loss_is_listed(
  history: History,
  listed: Statement,
  person: Person,
  benefit: Benefit,
  early: Date,
  late: Date,
) {
  require listed == Statement(history) and history.household.family.people.has(person)
  require early <= late
  require history.on(early).of(benefit).covers(person)
  require not history.on(late).of(benefit).covers(person)
  claim any loss in listed.losses {
    loss.person == person and loss.benefits.has(benefit) and early < loss.event.start() <= late
  }

  at = last_to_change(history, person, benefit, history.steps_by(early), history.steps_by(late))
  prove statement.has_loss(listed.losses, history.steps[at], person, benefit)
}

// Whoever is told that they lose a benefit is without it that day, unless a listed change puts them
// back on at once.
pub proof fn every_loss_is_real(history: History, listed: Statement, loss: Loss, benefit: Benefit) {
  require listed == Statement(history) and listed.losses.has(loss) and loss.benefits.has(benefit)

  spec (person, day) = (loss.person, loss.event.start())
  claim any change in listed.changes {
    is_about(change, person, benefit, day) and change.event == loss.event and change.after is none
  }

  claim not history.on(day).of(benefit).covers(person) or any other in listed.changes {
    is_about(other, person, benefit, day) and other.before is none
  }

  if history.steps.find_where(step => loss.comes_of(step)) is some(at) {
    prove listed.changes.has(statement.change_of(history.steps[at], person, benefit))
    if history.on(day).of(benefit).covers(person) {
      next = first_to_change(history, person, benefit, at + 1, history.steps_by(day))
      prove listed.changes.has(statement.change_of(history.steps[next], person, benefit))
      prove history.steps[next].event.start() == day
    }
  }
}

// On every day of a period, the tier that it's priced at fits the people who are covered that day.
pub proof fn every_tier_matches(
  history: History,
  listed: Statement,
  period: Period,
  benefit: Benefit,
  day: Date,
) {
  require listed == Statement(history)
    and listed.periods.has(period)
    and includes(listed.periods, period, day)

  spec family = history.household.family
  spec election = history.on(day).of(benefit)
  claim match period.coverage.of(benefit).charge(family) {
    some(charge) => charge.tier.matches(family.people.filter(person => election.covers(person)))
    none => every person in family.people { not election.covers(person) }
  }

  claim every person in family.people {
    period.coverage.of(benefit).plan_for(person) == election.plan_for(person)
  }

  taken = if period.from is some(from) { history.steps_by(from) } else { 0 }
  prove every person in family.people {
    period.coverage.of(benefit).plan_for(person) == election.plan_for(person)
  } by {
    if period.coverage.of(benefit).plan_for(person) != election.plan_for(person) {
      at = last_to_change(history, person, benefit, taken, history.steps_by(day))
      prove listed.changes.has(statement.change_of(history.steps[at], person, benefit))
    }
  }
}

// Every day falls in one period, and in no other.
pub proof fn every_day_has_one_period(history: History, listed: Statement, day: Date) {
  require listed == Statement(history)
  claim any period in listed.periods { includes(listed.periods, period, day) }
  claim every i in 0..listed.periods.size {
    every j in 0..i {
      not (includes(listed.periods, listed.periods[i], day)
        and includes(listed.periods, listed.periods[j], day))
    }
  }

  prove listed.periods[0].from is none

  if listed.periods.find_last_where(period => (period.from else day) <= day) is some(at) {
    prove includes(listed.periods, listed.periods[at], day)
  }
}

// The period has begun by this day, and no later one has.
pub spec fn includes(periods: [Period], period: Period, day: Date) -> Bool {
  (if period.from is some(from) { from <= day } else { true }) and every other in periods {
    if other.from is some(next) and next <= day { period.from is some(own) and next <= own }
  }
}

pub proof fn no_child_is_covered_past_the_age_limit(
  history: History,
  child: Person,
  benefit: Benefit,
  day: Date,
) {
  require history.household.family.people.has(child) and child.is_too_old(day)
  claim not history.on(day).of(benefit).covers(child)

  if history.steps.find_where(step => step.event == events.aging_out(child)) is some(at) {
    stays_off(history, child, benefit, at, history.steps_by(day))
  }
}

// A divorce that's reported in time ends the coverage of those whom it names. That's for good,
// unless it's a stepchild whom the employee has adopted since.
pub proof fn nobody_is_covered_past_a_divorce(
  history: History,
  divorce: Event,
  person: Person,
  benefit: Benefit,
  day: Date,
) {
  require history.household.events.has(divorce) and divorce.kind == :divorce
  require divorce.status(history.as_of) == :open and divorce.start() <= day
  require history.household.family.people.has(person) and person.relation != :employee
  require divorce.named.has(person.id)
  require not handbook.is_adopted_between(history.household, person, divorce.date, day)
  claim not history.on(day).of(benefit).covers(person)

  if history.steps.find_where(step => step.event == divorce) is some(at) {
    stays_off(history, person, benefit, at, history.steps_by(day))
  }
}

// Lost coverage that names only people who aren't eligible changes nobody's plan, whatever was
// chosen under it.
pub proof fn ineligible_loss_changes_nothing(history: History, listed: Statement, lost: Event) {
  require listed == Statement(history) and lost.kind == :lost_other
  require every person in history.household.family.people {
    not (lost.named.has(person.id)
      and handbook.is_eligible(history.household, person, lost.start(), history.as_of))
  }

  claim every step in history.steps {
    every person in history.household.family.people {
      every benefit: Benefit {
        if step.event == lost {
          step.after.of(benefit).plan_for(person) == step.before.of(benefit).plan_for(person)
        }
      }
    }
  }

  claim every change in listed.changes { change.event != lost }

  // The event opens no plan, so the step keeps the one that's held.
  prove every step in history.steps {
    every benefit: Benefit {
      if step.event == lost { step.after.of(benefit).plan == step.before.of(benefit).plan }
    }
  } by {
    prove step.follows(history.household, history.as_of, history.wishes)
  }
}

// Nor does an adoption that names only people who are over the age limit on its day.
pub proof fn overage_adoption_changes_nothing(
  history: History,
  listed: Statement,
  adoption: Event,
) {
  require listed == Statement(history) and adoption.kind == :adoption
  require every person in history.household.family.people {
    not (adoption.named.has(person.id) and handbook.is_within_age_limit(person, adoption.date))
  }

  claim every change in listed.changes { change.event != adoption }

  prove every step in history.steps {
    every benefit: Benefit {
      if step.event == adoption { step.after.of(benefit).plan == step.before.of(benefit).plan }
    }
  } by {
    prove step.follows(history.household, history.as_of, history.wishes)
  }

  prove every step in history.steps {
    every person in history.household.family.people {
      every benefit: Benefit {
        if step.event == adoption {
          step.after.of(benefit).plan_for(person) == step.before.of(benefit).plan_for(person)
        }
      }
    }
  } by {
    prove step.follows(history.household, history.as_of, history.wishes)
  }
}

// Finds the step that gave a person the plan that they have after `to` steps.
pub spec fn last_to_change(
  history: History,
  person: Person,
  benefit: Benefit,
  from: Size,
  to: Size,
) -> Size {
  require from <= to <= history.steps.size
  require history.after_steps(from).of(benefit).plan_for(person)
    != history.after_steps(to).of(benefit).plan_for(person)
  claim from <= result < to
  claim history.steps[result].after.of(benefit).plan_for(person)
    == history.after_steps(to).of(benefit).plan_for(person)
  claim history.steps[result].before.of(benefit).plan_for(person)
    != history.steps[result].after.of(benefit).plan_for(person)
  decreases to

  step = history.steps[to - 1]
  if step.before.of(benefit).plan_for(person) != step.after.of(benefit).plan_for(person) {
    return to - 1
  }

  last_to_change(history, person, benefit, from, to - 1)
}

// Finds the step that takes a person off the plan that they have after `from` steps.
spec fn first_to_change(
  history: History,
  person: Person,
  benefit: Benefit,
  from: Size,
  to: Size,
) -> Size {
  require from <= to <= history.steps.size
  require history.after_steps(from).of(benefit).plan_for(person)
    != history.after_steps(to).of(benefit).plan_for(person)
  claim from <= result < to
  claim history.steps[result].before.of(benefit).plan_for(person)
    == history.after_steps(from).of(benefit).plan_for(person)
  claim history.steps[result].before.of(benefit).plan_for(person)
    != history.steps[result].after.of(benefit).plan_for(person)
  decreases to - from

  step = history.steps[from]
  if step.before.of(benefit).plan_for(person) != step.after.of(benefit).plan_for(person) {
    return from
  }

  first_to_change(history, person, benefit, from + 1, to)
}

// Once the step `at` has ended someone's eligibility, no later step covers them.
proof fn stays_off(history: History, person: Person, benefit: Benefit, at: Size, count: Size) {
  require history.household.family.people.has(person) and at < count <= history.steps.size
  require history.steps[at].event.must_drop(person)
  require person.is_too_old(history.steps[at].event.start())
    or (history.household.events.has(history.steps[at].event)
      and not handbook.is_adopted_between(
        history.household,
        person,
        history.steps[at].event.date,
        history.steps[count - 1].event.start(),
      ))
  claim not history.after_steps(count).of(benefit).covers(person)
  decreases count

  // The last step either drops them, or finds them uncovered and ineligible to join.
  prove history.steps[count - 1].heeds_eligibility(history.household, history.as_of)

  if count - 1 > at {
    stays_off(history, person, benefit, at, count - 1)
    prove history.household.why_ineligible(
      person,
      history.steps[count - 1].event.start(),
      history.as_of,
    ) is not none
  }
}
