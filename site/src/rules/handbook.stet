// The handbook's rules, written out for the proofs to hold the code to. They deliberately share
// nothing with the table in events.stet, so that one slip can't change both.
import time { Date }
import ./coverage { Election }
import ./earlier_forms { Remembered }
import ./events { Event }
import ./family { Family, Person }
import ./household { Household }
import ./plans { Benefit, Plan }
import ./wishes { Wish }

// Whether the event permits what happens to this person between two elections.
pub spec fn permits(
  event: Event,
  family: Family,
  person: Person,
  benefit: Benefit,
  before: Election,
  after: Election,
) -> Bool {
  (had, has) = (before.plan_for(person), after.plan_for(person))
  if had == has { return true }
  if had is none { return lets_join(event, person) }
  if has is not none { return lets_switch(event, benefit) }
  lets_leave(event, person) or (after.plan is none and lets_cancel(event, family))
}

// Whether `after` has all of the wish that the event opens, whatever it forces, and nothing else.
pub spec fn grants(
  home: Household,
  today: Date,
  event: Event,
  benefit: Benefit,
  wish: Wish,
  before: Election,
  after: Election,
) -> Bool {
  plan: Plan? = match wish.plan {
    :choose(chosen) if lets_choose(home, today, event, benefit, before.plan, chosen) => chosen
    :cancel if lets_choose(home, today, event, benefit, before.plan, none) => none
    else => if takes_hmo(event, benefit, before.plan) { Plan.open_ppo } else { before.plan }
  }

  after.plan == plan and every person in home.family.people {
    if person.relation != :employee and plan is not none {
      after.covers(person)
        == if before.covers(person) {
          not makes_leave(event, person)
            and not (lets_leave(event, person) and wish.dropped.has(person.id))
        } else {
          lets_add(home, today, event, person) and wish.added.has(person.id)
        }
    }
  }
}

// Whether the event lets the employee go from the plan that they hold to the one that they want.
pub spec fn lets_choose(
  home: Household,
  today: Date,
  event: Event,
  benefit: Benefit,
  held: Plan?,
  wanted: Plan?,
) -> Bool {
  if wanted == held { return not takes_hmo(event, benefit, held) }
  plan = wanted else return lets_cancel(event, home.family)
  employee = home.family.people.first() else return false
  plan.benefit == benefit
    and opens_choices(home, today, event)
    and (plan != :alder_hmo or home.stays_in_area(event.start(), today))
    and if held is none { lets_join(event, employee) } else { lets_switch(event, benefit) }
}

// Lost coverage has to name someone who's eligible, and an adoption someone within the age limit.
spec fn opens_choices(home: Household, today: Date, event: Event) -> Bool {
  match event.kind {
    :lost_other => any person in home.family.people {
      event.named.has(person.id) and is_eligible(home, person, event.start(), today)
    }
    :adoption => any person in home.family.people {
      event.named.has(person.id) and is_within_age_limit(person, event.date)
    }
    else => true
  }
}

spec fn takes_hmo(event: Event, benefit: Benefit, held: Plan?) -> Bool {
  event.kind == :moved_out and benefit == :medical and held == :alder_hmo
}

pub spec fn lets_add(home: Household, today: Date, event: Event, person: Person) -> Bool {
  opens_choices(home, today, event)
    and lets_join(event, person)
    and is_eligible(home, person, event.start(), today)
}

spec fn lets_join(event: Event, person: Person) -> Bool {
  is_named = event.named.has(person.id)
  match event.kind {
    :birth | :adoption => is_named or person.relation != :child
    :marriage | :lost_other => is_named or person.relation == :employee
    :divorce => person.relation == :employee or (person.relation == :child and not is_named)
    else => false
  }
}

spec fn lets_switch(event: Event, benefit: Benefit) -> Bool {
  match event.kind {
    :marriage => true
    :birth | :adoption | :lost_other | :moved_in | :moved_out => benefit == :medical
    else => false
  }
}

pub spec fn lets_leave(event: Event, person: Person) -> Bool {
  is_named = event.named.has(person.id)
  match event.kind {
    :marriage => not is_named
    :gained_other => is_named
    :divorce | :aged_out => is_named and person.relation != :employee
    else => false
  }
}

// When the employee leaves a plan, everyone leaves with them.
spec fn lets_cancel(event: Event, family: Family) -> Bool {
  any person in family.people { person.relation == :employee and lets_leave(event, person) }
}

// Whether the event ends this person's coverage, whatever the employee asks for.
pub spec fn makes_leave(event: Event, person: Person) -> Bool {
  event.kind is :divorce | :aged_out and person.relation != :employee and event.named.has(person.id)
}

// A divorce takes away the stepchildren, and never the employee's own children. Where no event on
// this form or an earlier one says which a child is, the employee's word stands.
pub spec fn divorce_takes_the_right_children(home: Household, today: Date) -> Bool {
  every divorce in home.events {
    every child in home.family.people {
      is_own = (any event in home.events { makes_own(event, child, divorce, today) })
        or (on_record(home, child) is some(known)
          and known.own_since is some(day)
          and day < divorce.start()
          and day <= today)

      came_by_marriage = (on_record(home, child) is some(known) and known.is_stepchild)
        or any event in home.events { event.kind == :marriage and event.named.has(child.id) }

      if divorce.kind == :divorce and divorce.date <= today and child.relation == :child {
        if makes_leave(divorce, child) { not is_own } else { is_own or not came_by_marriage }
      }
    }
  }
}

spec fn makes_own(event: Event, child: Person, divorce: Event, today: Date) -> Bool {
  event.kind is :birth | :adoption
    and event.named.has(child.id)
    and event.date < divorce.start()
    and event.date <= today
}

// What an earlier form says of this person, if there was one.
spec fn on_record(home: Household, person: Person) -> Remembered? {
  forms = try home.earlier
  forms.people.first_where(known => known.id == person.id)
}

// Whether, as of today, this person can be put on a plan that starts on this day.
pub spec fn is_eligible(home: Household, person: Person, day: Date, today: Date) -> Bool {
  if person.relation == :employee { return true }
  came_earlier =
    person.relation == :child and on_record(home, person) is some(known) and known.has_joined
  is_newcomer = not came_earlier and any event in home.events { brings_in(event, person) }
  has_arrived = any event in home.events {
    brings_in(event, person) and event.date <= day and event.date <= today
  }

  has_left = any event in home.events {
    makes_leave(event, person)
      and event.date <= day
      and not is_adopted_between(home, person, event.date, min(day, today))
  }

  person.born <= day
    and is_within_age_limit(person, day)
    and (has_arrived or not is_newcomer)
    and not has_left
}

pub spec fn is_within_age_limit(person: Person, day: Date) -> Bool {
  months_old = (day.year - person.born.year) * 12 + day.month - person.born.month
  person.relation != :child or months_old <= 26 * 12
}

pub spec fn is_adopted_between(home: Household, person: Person, first: Date, last: Date) -> Bool {
  person.relation == :child and any event in home.events {
    event.kind == :adoption and event.named.has(person.id) and first <= event.date <= last
  }
}

spec fn brings_in(event: Event, person: Person) -> Bool {
  event.kind is :birth | :adoption | :marriage and event.named.has(person.id)
}

// Whether this is a move into the HMO's area, or out of it.
pub spec fn crosses_line(event: Event) -> Bool { event.kind is :moved_in | :moved_out }

// Of two moves on one day, the one that was entered later counts.
pub spec fn is_last_move(home: Household, move: Event) -> Bool {
  crosses_line(move) and every other in home.events {
    if crosses_line(other) and other != move {
      other.date < move.date or (other.date == move.date and other.id < move.id)
    }
  }
}

// Among events whose changes start on one day, those that end eligibility go first, and then the
// oldest.
pub spec fn is_in_order(first: Event, second: Event) -> Bool {
  if first.start() != second.start() { return first.start() < second.start() }
  (first_ends, second_ends) =
    (first.kind is :divorce | :aged_out, second.kind is :divorce | :aged_out)
  if first_ends == second_ends { first.date <= second.date } else { first_ends }
}
