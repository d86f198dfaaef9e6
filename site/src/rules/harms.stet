// What must never happen to a family, in its own terms. These claims use neither the handbook nor
// an Offer, so they would still catch a mistake that's made in both.
import time { Date }
import ./conflicts
import ./events { Event }
import ./family { Person }
import ./handbook
import ./history { History, Step }
import ./plans { Benefit }
import ./statement { Change, Statement }

// An employee who holds a plan and asks within 60 days has the baby on it from the day of birth.
pub proof fn no_baby_is_turned_away(
  history: History,
  birth: Event,
  baby: Person,
  benefit: Benefit,
) {
  require history.household.family.people.has(baby) and baby.relation == :child
  require history.household.events.has(birth) and birth.kind == :birth
  require birth.named.has(baby.id) and birth.date == baby.born
  require 0 <= time.days_between(baby.born, history.as_of) <= 60
  require history.wishes.get(birth.id, benefit).added.has(baby.id)
  require keeps_a_plan(history, benefit) and stays_in_family(history, baby, baby.born)
  claim history.on(baby.born).of(benefit).covers(baby)

  count = history.steps_by(baby.born)
  if history.steps.find_where(step => step.event == birth) is some(at) {
    // The employee still has a plan, so the birth puts the baby on it.
    plan_is_kept(history, benefit, at)
    prove history.steps[at].follows(history.household, history.as_of, history.wishes)
    prove handbook.lets_add(history.household, history.as_of, birth, baby)
    prove history.steps[at].after.of(benefit).covers(baby)

    // Only a birth or an adoption can follow on that day, and those drop nobody.
    if not is_covered(history, baby, benefit, count) {
      later = last_to_flip(history, baby, benefit, at + 1, count)
      prove handbook.is_in_order(birth, history.steps[later].event)
      drop_has_a_cause(history, baby, benefit, later)
    }
  }
}

// The same goes for an adopted child and the day of placement, even after a divorce.
pub proof fn no_adopted_child_is_turned_away(
  history: History,
  adoption: Event,
  child: Person,
  benefit: Benefit,
) {
  require history.household.family.people.has(child) and child.relation == :child
  require history.household.events.has(adoption) and adoption.kind == :adoption
  require adoption.named.has(child.id)
  require child.born <= adoption.date and not child.is_too_old(adoption.date)
  require 0 <= time.days_between(adoption.date, history.as_of) <= 60
  require history.wishes.get(adoption.id, benefit).added.has(child.id)
  require keeps_a_plan(history, benefit)
  claim history.on(adoption.date).of(benefit).covers(child)

  count = history.steps_by(adoption.date)
  if history.steps.find_where(step => step.event == adoption) is some(at) {
    plan_is_kept(history, benefit, at)
    prove history.steps[at].follows(history.household, history.as_of, history.wishes)
    prove handbook.lets_add(history.household, history.as_of, adoption, child)
    prove history.steps[at].after.of(benefit).covers(child)

    if not is_covered(history, child, benefit, count) {
      later = last_to_flip(history, child, benefit, at + 1, count)
      prove handbook.is_in_order(adoption, history.steps[later].event)
      prove history.steps[later].event.kind is :birth | :adoption
      prove history.steps[later].follows(history.household, history.as_of, history.wishes)
    }
  }
}

// Whoever is covered now stays covered while they're eligible, unless the employee asks otherwise.
pub proof fn nobody_is_dropped_unasked(
  history: History,
  person: Person,
  benefit: Benefit,
  day: Date,
) {
  require history.household.family.people.has(person)
  require history.household.current.of(benefit).covers(person) and keeps_a_plan(history, benefit)
  require every event in history.household.events {
    not history.wishes.get(event.id, benefit).dropped.has(person.id)
  }

  require stays_in_family(history, person, day) and not person.is_too_old(day)
  claim history.on(day).of(benefit).covers(person)

  count = history.steps_by(day)
  if not is_covered(history, person, benefit, count) {
    drop_has_a_cause(history, person, benefit, last_to_flip(history, person, benefit, 0, count))
  }
}

// The employee never pays for a new dependent who wasn't asked for, or who isn't born yet.
pub proof fn nobody_is_added_unasked(
  history: History,
  person: Person,
  benefit: Benefit,
  day: Date,
) {
  require history.household.family.people.has(person) and person.relation != :employee
  require not history.household.current.of(benefit).covers(person)
  require history.on(day).of(benefit).covers(person)
  claim person.born <= day
  claim any event in history.household.events {
    event.date <= day and history.wishes.get(event.id, benefit).added.has(person.id)
  }

  at = last_to_flip(history, person, benefit, 0, history.steps_by(day))
  prove history.steps[at].follows(history.household, history.as_of, history.wishes)
}

// Someone who comes into the family on this form isn't added while that's still only planned.
pub proof fn nobody_is_added_on_a_promise(
  history: History,
  person: Person,
  benefit: Benefit,
  day: Date,
) {
  require history.household.family.people.has(person) and person.relation != :employee
  require not history.household.current.of(benefit).covers(person)
  require history.on(day).of(benefit).covers(person)
  require any event in history.household.events { is_arrival(event, person) }
  require person.relation == :spouse or not came_earlier(history, person)
  claim any event in history.household.events {
    is_arrival(event, person) and event.date <= history.as_of and event.date <= day
  }

  at = last_to_flip(history, person, benefit, 0, history.steps_by(day))
  prove history.steps[at].heeds_eligibility(history.household, history.as_of)
}

// No event puts a family on the HMO while they live beyond its doctors.
pub proof fn nobody_joins_the_hmo_from_outside(history: History, step: Step) {
  require history.steps.has(step)
  require step.before.medical.plan != :alder_hmo and step.after.medical.plan == :alder_hmo
  claim is_in_county_today(history)

  prove history.household.stays_in_area(step.event.start(), history.as_of)
}

// By today the family has moved in, if it began outside, and has come back from any move out.
pub spec fn is_in_county_today(history: History) -> Bool {
  (home, today) = (history.household, history.as_of)
  (home.lives_in_area or any move in home.events { move.kind == :moved_in and move.date <= today })
    and every left in home.events {
      if left.kind == :moved_out and left.date <= today {
        any move in home.events { move.kind == :moved_in and left.date <= move.date <= today }
      }
    }
}

spec fn came_earlier(history: History, person: Person) -> Bool {
  history.household.earlier is some(forms)
    and any known in forms.people { known.id == person.id and known.has_joined }
}

spec fn is_arrival(event: Event, person: Person) -> Bool {
  event.kind is :birth | :adoption | :marriage and event.named.has(person.id)
}

pub proof fn nobody_is_covered_unborn(history: History, listed: Statement) {
  require listed == Statement(history) and conflicts.has_none(history)
  claim spares_the_unborn(history, listed.changes)

  prove every change in listed.changes {
    change.event.kind == :aged_out or time.days_between(change.event.start(), history.as_of) <= 60
  }

  prove every person in history.household.family.people {
    every benefit: Benefit {
      every day: Date {
        if person.relation != :employee
            and day < person.born
            and history.on(day).of(benefit).covers(person) {
          history.household.current.covers(person)
        }
      }
    }
  } by {
    if person.relation != :employee
        and history.on(day).of(benefit).covers(person)
        and not history.household.current.of(benefit).covers(person) {
      nobody_is_added_unasked(history, person, benefit, day)
    }
  }
}

// From the first change that an entered event makes, no dependent is on a plan before they're born.
pub spec fn spares_the_unborn(history: History, changes: [Change]) -> Bool {
  every change in changes {
    every person in history.household.family.people {
      every benefit: Benefit {
        every day: Date {
          if change.event.kind != :aged_out
              and person.relation != :employee
              and change.event.start() <= day < person.born {
            not history.on(day).of(benefit).covers(person)
          }
        }
      }
    }
  }
}

pub proof fn no_spouse_is_covered_unwed(history: History, listed: Statement) {
  require listed == Statement(history) and conflicts.has_none(history)
  claim waits_for_the_wedding(history, listed.changes)

  home = history.household
  prove every person in home.family.people {
    every benefit: Benefit {
      every day: Date {
        if is_newlywed(history, person) and history.on(day).of(benefit).covers(person) {
          home.current.covers(person) or has_arrived(history, person, day)
        }
      }
    }
  } by {
    if is_newlywed(history, person)
        and history.on(day).of(benefit).covers(person)
        and not home.current.of(benefit).covers(person) {
      nobody_is_added_on_a_promise(history, person, benefit, day)
    }
  }
}

// From the first change, a spouse whose wedding is within the last 30 days, or still to come, is on
// no plan until they've really joined the family.
pub spec fn waits_for_the_wedding(history: History, changes: [Change]) -> Bool {
  home = history.household
  every change in changes {
    every person in home.family.people {
      every benefit: Benefit {
        every day: Date {
          if is_newlywed(history, person)
              and change.event.start() <= day
              and history.on(day).of(benefit).covers(person) {
            has_arrived(history, person, day)
          }
        }
      }
    }
  }
}

spec fn is_newlywed(history: History, person: Person) -> Bool {
  person.relation == :spouse and any event in history.household.events {
    event.kind == :marriage
      and event.named.has(person.id)
      and time.days_between(event.date, history.as_of) <= 30
  }
}

spec fn has_arrived(history: History, person: Person, day: Date) -> Bool {
  any event in history.household.events {
    is_arrival(event, person) and event.date <= day and event.date <= history.as_of
  }
}

// There's a plan on file, and the employee hasn't asked to cancel it under any event.
spec fn keeps_a_plan(history: History, benefit: Benefit) -> Bool {
  history.household.current.of(benefit).plan is not none
    and every event in history.household.events {
      history.wishes.get(event.id, benefit).plan != :cancel
    }
}

// No event that was entered takes this person out of the family by this day.
spec fn stays_in_family(history: History, person: Person, day: Date) -> Bool {
  every event in history.household.events {
    if event.kind is :divorce | :aged_out and event.named.has(person.id) { day < event.date }
  }
}

spec fn is_covered(history: History, person: Person, benefit: Benefit, count: Size) -> Bool {
  require count <= history.steps.size

  history.after_steps(count).of(benefit).covers(person)
}

// Finds the step that last put a person on a plan, or took them off it.
spec fn last_to_flip(
  history: History,
  person: Person,
  benefit: Benefit,
  from: Size,
  to: Size,
) -> Size {
  require from <= to <= history.steps.size
  require is_covered(history, person, benefit, from) != is_covered(history, person, benefit, to)
  claim from <= result < to
  claim history.steps[result].before.of(benefit).covers(person)
    == is_covered(history, person, benefit, from)
  claim history.steps[result].after.of(benefit).covers(person)
    == is_covered(history, person, benefit, to)
  decreases to

  if is_covered(history, person, benefit, to - 1) != is_covered(history, person, benefit, to) {
    return to - 1
  }

  last_to_flip(history, person, benefit, from, to - 1)
}

proof fn drop_has_a_cause(history: History, person: Person, benefit: Benefit, at: Size) {
  require history.household.family.people.has(person) and at < history.steps.size
  require history.steps[at].before.of(benefit).covers(person)
  require not history.steps[at].after.of(benefit).covers(person)

  spec event = history.steps[at].event
  spec wish = history.wishes.get(event.id, benefit)
  claim if event.kind is :marriage | :gained_other {
    history.household.events.has(event) and (wish.plan == :cancel or wish.dropped.has(person.id))
  } else {
    person.is_too_old(event.start()) or not stays_in_family(history, person, event.start())
  }

  prove history.steps[at].follows(history.household, history.as_of, history.wishes)
}

proof fn plan_is_kept(history: History, benefit: Benefit, at: Size) {
  require keeps_a_plan(history, benefit) and at < history.steps.size
  claim history.steps[at].after.of(benefit).plan is not none
  decreases at

  if at > 0 { plan_is_kept(history, benefit, at - 1) }
}
