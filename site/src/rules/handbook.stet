// The handbook's rules, written out for the proofs to hold the code to. They deliberately share
// nothing with the table in events.stet, so that one slip can't change both.
import ./coverage { Election }
import ./events { Event }
import ./family { Family, Person }
import ./plans { Benefit }

// Whether the event permits what happens to this person between two elections.
pub spec fn permits(
  event: Event,
  family: Family,
  person: Person,
  benefit: Benefit,
  before: Election,
  after: Election,
) -> Bool {
  (had, has) = (before.plan_for(person), after.plan_for(person))
  if had == has { return true }
  if had is none { return lets_join(event, person) }
  if has is not none { return lets_switch(event, benefit) }
  lets_leave(event, person) or (after.plan is none and lets_cancel(event, family))
}

spec fn lets_join(event: Event, person: Person) -> Bool {
  is_named = event.named.has(person.id)
  match event.kind {
    :birth | :adoption => is_named or person.relation != :child
    :marriage | :lost_other => is_named or person.relation == :employee
    :divorce => person.relation == :employee or (person.relation == :child and not is_named)
    else => false
  }
}

spec fn lets_switch(event: Event, benefit: Benefit) -> Bool {
  match event.kind {
    :marriage => true
    :birth | :adoption | :lost_other | :moved_in | :moved_out => benefit == :medical
    else => false
  }
}

spec fn lets_leave(event: Event, person: Person) -> Bool {
  is_named = event.named.has(person.id)
  match event.kind {
    :marriage => not is_named
    :gained_other => is_named
    :divorce | :aged_out => is_named and person.relation != :employee
    else => false
  }
}

// When the employee leaves a plan, everyone leaves with them.
spec fn lets_cancel(event: Event, family: Family) -> Bool {
  any person in family.people { person.relation == :employee and lets_leave(event, person) }
}
