// The facts that the employee enters, and what follows from them before any choice is made.
import time { Date }
import ./coverage { Coverage }
import ./earlier_forms { Adjustment, EarlierForms, Remembered }
import ./events { Event }
import ./family { Family, Person }
import ./handbook

pub data Household {
  family: Family = Family(),
  // The coverage on file, before any of this form's changes.
  current: Coverage = Coverage {},
  events: List<Event> = [],
  // Whether home is in the HMO's area. It only counts if no move says otherwise.
  lives_in_area: Bool = true,
  // This is none just on a first form.
  earlier: EarlierForms? = none,
}

// It's blank on a first form, and for someone of whom the earlier forms say nothing.
pub fn Household.remembered(self, person: Person) -> Remembered {
  if @earlier is some(forms) and forms.people.first_where(it => it.id == person.id) is some(known) {
    return known
  }

  Remembered { id: person.id }
}

pub fn Household.adjustments(self) -> [Adjustment] {
  if @earlier is some(forms) { forms.adjustments } else { [] }
}

// Why a person can't be added on a given day, as things stand today.
pub type Ineligibility = not_born | not_joined | divorced | too_old

pub fn Household.why_ineligible(self, person: Person, day: Date, today: Date) -> Ineligibility? {
  claim (result is none) == handbook.is_eligible(self, person, day, today)

  if person.relation == :employee { return none }
  if day < person.born { return :not_born }
  if person.is_too_old(day) { return :too_old }
  if @has_left(person, day, today) { return :divorced }
  if not @has_joined(person, min(day, today)) { return :not_joined }
  none
}

// A stepchild who leaves with a divorce is family again once the employee has adopted them.
fn Household.has_left(self, person: Person, day: Date, today: Date) -> Bool {
  adoptions = @events.filter(event => event.kind == :adoption and event.named.has(person.id))
  @events.any(event => {
    is_back =
      person.relation == :child and adoptions.any(it => event.date <= it.date <= min(day, today))
    event.must_drop(person) and event.date <= day and not is_back
  })
}

// Someone whom no event brings into the family has always been in it.
fn Household.has_joined(self, person: Person, day: Date) -> Bool {
  if person.relation == :child and @remembered(person).has_joined { return true }
  arrivals = @events.filter(event => event.welcomes(person))
  arrivals.is_empty() or arrivals.any(event => event.date <= day)
}

// Lost coverage opens nothing unless it names someone who's eligible, as the employee always is.
// Nor does an adoption, unless it names someone within the age limit.
pub fn Household.is_moot(self, event: Event, today: Date) -> Bool {
  match event.kind {
    :lost_other => not @family.people.any(person => {
      event.named.has(person.id) and @why_ineligible(person, event.start(), today) is none
    })
    :adoption => not @family.people.any(person => {
      event.named.has(person.id) and not person.is_too_old(event.date)
    })
    else => false
  }
}

// The HMO can be chosen only by a family that's in its area on that day, and doesn't leave later.
// A move in counts only once it has happened.
pub fn Household.stays_in_area(self, from: Date, today: Date) -> Bool {
  claim if every event in @events { not handbook.crosses_line(event) } { result == @lives_in_area }
  claim every event in @events {
    if handbook.is_last_move(self, event) {
      result == (event.kind == :moved_in and event.date <= from and event.date <= today)
    }
  }

  moves = @events.filter(event => event.kind is :moved_in | :moved_out)
  last = moves.max_by(event => (event.date, event.id)) else return @lives_in_area
  last.kind == :moved_in and last.date <= min(from, today)
}

// Every event that can change coverage today, in the order that their changes start. On the same
// day, coverage ends first, so that nobody is moved to a plan that they'll never be on.
pub fn Household.open_events(self, today: Date) -> List<Event> {
  claim every event in result { event.status(today) == :open and @has_event(event) }
  claim every event in @events {
    if event.status(today) == :open { result.has(event) }
  }

  claim every child in @family.people {
    if child.relation == :child { result.has(events.aging_out(child)) }
  }

  claim every i in 0..result.size {
    every j in 0..i { result[j].start() <= result[i].start() }
  }

  claim every i in 0..result.size {
    every j in 0..i { handbook.is_in_order(result[j], result[i]) }
  }

  claim if @has_distinct_ids() { result.all_distinct(event => event.id) }

  children = @family.people.filter(person => person.relation == :child)
  var open = children.map(events.aging_out) + @events.filter(event => event.status(today) == :open)
  open.sort_by(event => (event.start(), not event.kind.ends, event.date))
  open
}

// The event was entered, or is the 26th birthday of one of the children.
pub spec fn Household.has_event(self, event: Event) -> Bool {
  @events.has(event) or any child in @family.people {
    child.relation == :child and event == events.aging_out(child)
  }
}

// No event shares an id with another, or with a person, whose 26th birthday would use it.
pub spec fn Household.has_distinct_ids(self) -> Bool {
  every i in 0..@events.size {
    (every j in 0..i { @events[i].id != @events[j].id })
      and every person in @family.people { @events[i].id != person.id }
  }
}

pub spec fn Household.has_ids_below(self, limit: Int) -> Bool {
  (every event in @events { event.id < limit })
    and every person in @family.people { person.id < limit }
}
