// Entries that contradict each other, so that the statement would be wrong. Mending one can take
// several edits, so a draft may have them, but it can't be signed.
import time { Date }
import ./events { Event }
import ./family { Person }
import ./handbook
import ./history { History }
import ./household { Household }
import ./statement { Change, Statement }

pub type Conflict =
  | reaches_back(event: Event, last_change: Date)
  | own_child_divorced(Person)
  | stepchild_kept(Person)
  | covered_before_birth(Person)
  | covered_before_wedding(Person)
  | covered_while_engaged(Person)

pub spec fn has_none(history: History) -> Bool {
  follows_earlier_forms(history, Statement(history).changes)
    and handbook.divorce_takes_the_right_children(history.household, history.as_of)
    and are_babies_born_first(history, Statement(history).changes)
    and is_spouse_married_first(history, Statement(history).changes)
    and is_spouse_married_by_now(history)
}

// No change under an entered event starts before the latest one that was carried forward.
pub spec fn follows_earlier_forms(history: History, changes: [Change]) -> Bool {
  if history.household.earlier?.last_change is some(day) {
    every change in changes {
      change.event.kind == :aged_out or day <= change.event.start()
    }
  } else {
    true
  }
}

// Whoever is on file and is up to 60 days old was born by the day of the first change.
spec fn are_babies_born_first(history: History, changes: [Change]) -> Bool {
  every person in history.household.family.people {
    if person.relation != :employee
        and history.household.current.covers(person)
        and time.days_between(person.born, history.as_of) <= 60 {
      every change in changes { person.born <= change.event.start() }
    }
  }
}

// A spouse who's on file, and whose marriage is in time, was married by the day of the first
// change.
spec fn is_spouse_married_first(history: History, changes: [Change]) -> Bool {
  every wedding in history.household.events {
    every person in history.household.family.people {
      if wedding.kind == :marriage
          and 0 <= time.days_between(wedding.date, history.as_of) <= 30
          and person.relation == :spouse
          and history.household.current.covers(person) {
        every change in changes { wedding.date <= change.event.start() }
      }
    }
  }
}

// A spouse who's on file has no wedding still to come.
spec fn is_spouse_married_by_now(history: History) -> Bool {
  home = history.household
  every person in home.family.people {
    if person.relation == :spouse and home.current.covers(person) {
      every event in home.events { event.kind != :marriage or event.date <= history.as_of }
    }
  }
}

pub fn first(history: History) -> Conflict? {
  claim (result is none) == has_none(history)

  changes = Statement(history).changes
  if with_earlier_forms(history, changes) is some(conflict) { return conflict }
  if in_divorces(history) is some(conflict) { return conflict }
  if in_births(history, changes) is some(conflict) { return conflict }
  in_weddings(history, changes)
}

// The coverage that was carried forward is right only from its last change on. An earlier change
// would be worked out from plans and people that the family didn't have then.
fn with_earlier_forms(history: History, changes: [Change]) -> Conflict? {
  claim (result is none) == follows_earlier_forms(history, changes)

  day = try history.household.earlier?.last_change
  too_early = changes.filter(change => change.event.is_entered() and change.event.start() < day)
  most_urgent = try too_early.min_by(change => change.event.deadline() else day)
  :reaches_back(most_urgent.event, day)
}

// The coverage on file has no dates, so a baby who's on it would count in the tier before the
// birth. That's mended by adding them under the birth, so it's only asked for while the birth is in
// time.
fn in_births(history: History, changes: [Change]) -> Conflict? {
  claim (result is none) == are_babies_born_first(history, changes)

  home = history.household
  for person in home.family.people {
    if person.relation == :employee or events.birth_of(person).status(history.as_of) == :closed {
      continue
    }

    if home.current.covers(person) and changes.any(change => change.event.start() < person.born) {
      return :covered_before_birth(person)
    }
  }

  none
}

// The same goes for a new spouse. A stepchild or an adopted child may really have been covered
// before they arrived.
fn in_weddings(history: History, changes: [Change]) -> Conflict? {
  claim (result is none)
    == (is_spouse_married_first(history, changes) and is_spouse_married_by_now(history))

  home = history.household
  spouse =
    try home.family.people.first_where(it => it.relation == :spouse and home.current.covers(it))
  if home.events.any(event => event.kind == :marriage and event.date > history.as_of) {
    return :covered_while_engaged(spouse)
  }

  for event in home.events {
    if event.kind != :marriage or event.status(history.as_of) != :open { continue }
    if changes.any(change => change.event.start() < event.date) {
      return :covered_before_wedding(spouse)
    }
  }

  none
}

fn in_divorces(history: History) -> Conflict? {
  claim (result is none)
    == handbook.divorce_takes_the_right_children(history.household, history.as_of)

  (home, today) = (history.household, history.as_of)
  for event in home.events {
    if event.kind != :divorce or event.date > today { continue }
    for person in home.family.people {
      if person.relation == :child and in_divorce(home, today, event, person) is some(conflict) {
        return conflict
      }
    }
  }

  none
}

fn in_divorce(home: Household, today: Date, divorce: Event, child: Person) -> Conflict? {
  known = home.remembered(child)
  is_stepchild =
    known.is_stepchild or home.events.any(it => it.kind == :marriage and it.welcomes(child))

  // A stepchild who's adopted before the divorce's changes start never has to leave.
  is_own = (known.own_since is some(day) and day < divorce.start() and day <= today)
    or home.events.any(it => it.makes_own(child) and it.date < divorce.start() and it.date <= today)
  if divorce.must_drop(child) {
    if is_own { return :own_child_divorced(child) }
  } else if not is_own and is_stepchild {
    return :stepchild_kept(child)
  }

  none
}
