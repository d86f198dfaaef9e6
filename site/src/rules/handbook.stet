// The handbook's rules, written out for the proofs to hold the code to. They deliberately share
// nothing with the table in events.stet, so that one slip can't change both.
import time { Date }
import ./coverage { Election }
import ./events { Event }
import ./family { Family, Person }
import ./household { Household }
import ./plans { Benefit }

// Whether the event permits what happens to this person between two elections.
pub spec fn permits(
  event: Event,
  family: Family,
  person: Person,
  benefit: Benefit,
  before: Election,
  after: Election,
) -> Bool {
  (had, has) = (before.plan_for(person), after.plan_for(person))
  if had == has { return true }
  if had is none { return lets_join(event, person) }
  if has is not none { return lets_switch(event, benefit) }
  lets_leave(event, person) or (after.plan is none and lets_cancel(event, family))
}

spec fn lets_join(event: Event, person: Person) -> Bool {
  is_named = event.named.has(person.id)
  match event.kind {
    :birth | :adoption => is_named or person.relation != :child
    :marriage | :lost_other => is_named or person.relation == :employee
    :divorce => person.relation == :employee or (person.relation == :child and not is_named)
    else => false
  }
}

spec fn lets_switch(event: Event, benefit: Benefit) -> Bool {
  match event.kind {
    :marriage => true
    :birth | :adoption | :lost_other | :moved_in | :moved_out => benefit == :medical
    else => false
  }
}

spec fn lets_leave(event: Event, person: Person) -> Bool {
  is_named = event.named.has(person.id)
  match event.kind {
    :marriage => not is_named
    :gained_other => is_named
    :divorce | :aged_out => is_named and person.relation != :employee
    else => false
  }
}

// When the employee leaves a plan, everyone leaves with them.
spec fn lets_cancel(event: Event, family: Family) -> Bool {
  any person in family.people { person.relation == :employee and lets_leave(event, person) }
}

// Whether the event ends this person's coverage, whatever the employee asks for.
pub spec fn makes_leave(event: Event, person: Person) -> Bool {
  event.kind is :divorce | :aged_out and person.relation != :employee and event.named.has(person.id)
}

// Whether this person can be put on a plan that starts on this day.
pub spec fn is_eligible(home: Household, person: Person, day: Date) -> Bool {
  if person.relation == :employee { return true }
  months_old = (day.year - person.born.year) * 12 + day.month - person.born.month
  is_newcomer = any event in home.events { brings_in(event, person) }
  has_arrived = any event in home.events { brings_in(event, person) and event.date <= day }
  has_left = any event in home.events { makes_leave(event, person) and event.date <= day }
  person.born <= day
    and (person.relation == :spouse or months_old <= 26 * 12)
    and (has_arrived or not is_newcomer)
    and not has_left
}

spec fn brings_in(event: Event, person: Person) -> Bool {
  event.kind is :birth | :adoption | :marriage and event.named.has(person.id)
}

// Whether this is a move into the HMO's area, or out of it.
pub spec fn crosses_line(event: Event) -> Bool { event.kind is :moved_in | :moved_out }

// Of two moves on one day, the one that was entered later counts.
pub spec fn is_last_move(home: Household, move: Event) -> Bool {
  crosses_line(move) and every other in home.events {
    if crosses_line(other) and other != move {
      other.date < move.date or (other.date == move.date and other.id < move.id)
    }
  }
}
