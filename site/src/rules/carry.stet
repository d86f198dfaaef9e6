// What a signed form leaves for the next one. Each `signed` history here is as of its signing day,
// and `today` is when the next form is started.
import time { Date }
import ./events { Event }
import ./family { Family, Person, PersonId }
import ./history { History }
import ./household { EarlierForms, Household }
import ./statement { Statement }

// The day on which the last signed change under an entered event starts. The next form has to wait
// for it, since the current coverage has no dates.
pub fn first_day(signed: History) -> Date? {
  spec changes = Statement(signed).changes
  claim every change in changes {
    change.event.kind == :aged_out or (result is some(day) and change.event.start() <= day)
  }

  claim if result is some(day) {
    any change in changes {
      change.event.kind != :aged_out and change.event.start() == day
    }
  }

  entered = Statement(signed).changes.filter(change => change.event.kind != :aged_out)
  entered.map(change => change.event.start()).max()
}

pub fn forward(signed: History, today: Date) -> Household {
  spec was = signed.household
  claim result.current == signed.on(today)
  claim every person in result.family.people { was.family.people.has(person) }

  // Only a divorce takes anyone out of the family, and never someone who's covered or adopted.
  claim every person in was.family.people {
    result.family.people.has(person)
      or (not result.current.covers(person)
        and (any event in was.events { event.must_drop(person) and event.date <= signed.today })
        and not any event in was.events { event.kind == :adoption and event.named.has(person.id) })
  }

  // Only later events and a late divorce stay.
  claim every event in result.events {
    (any known in was.events { event == Event { ..known, named: event.named } })
      and (event.date > signed.today
        or (event.kind == :divorce and event.status(signed.today) == :closed))
  }

  claim if was.has_distinct_ids() { result.has_distinct_ids() }
  claim result.earlier is some(earlier) and earlier.last_change == last_change(signed, today)

  home = signed.household
  family = home.family.without(person => leaves(signed, today, person))
  past = Household { ..home, events: home.events.filter(event => event.date <= signed.today) }
  welcomed = family.people.filter(person => {
    person.relation == :child
      and (home.welcomed.has(person.id) or past.events.any(event => event.welcomes(person)))
      and past.bar(person, signed.today, signed.today) != :divorced
  })

  events = events_left(signed, today, family)
  Household {
    family,
    current: signed.on(today),
    events,
    lives_in_area: past.stays_in_area(signed.today, signed.today),
    welcomed: welcomed.map(person => person.id),
    earlier: remembered(signed, today, family, events),
  }
}

// What a next form with this family and these events knows of this form and those before it.
fn remembered(signed: History, today: Date, family: Family, left: [Event]) -> EarlierForms {
  claim result.last_change == last_change(signed, today)

  (home, changes) = (signed.household, Statement(signed).changes)
  known = home.earlier else EarlierForms {}
  past = home.events.filter(event => event.date <= signed.today)
  added = family.people.filter(person => {
    home.was_added_earlier(person)
      or changes.any(change => change.person == person and change.before is none)
  })

  // A divorce is done with a child once it stops naming them, and a later one has no say over them.
  stepchildren = family.people.filter(person => {
    person.relation == :child
      and (known.stepchildren.has(person.id)
        or past.any(event => event.kind == :marriage and event.named.has(person.id)))
      and (not past.any(event => event.must_drop(person))
        or left.any(event => event.must_drop(person)))
  })

  EarlierForms {
    last_change: last_change(signed, today),
    added: added.map(person => person.id),
    stepchildren: stepchildren.map(person => person.id),
    births_and_adoptions: known.births_and_adoptions
      + past.filter(event => event.kind is :birth | :adoption),
  }
}

// The latest change that's carried forward, from this form or one before it. A 26th birthday that
// has yet to take effect isn't one, since the next form has it as its own.
pub fn last_change(signed: History, today: Date) -> Date? {
  spec changes = Statement(signed).changes
  spec inherited = signed.household.earlier?.last_change
  claim every change in changes {
    change.event.start() > today or (result is some(day) and change.event.start() <= day)
  }

  claim if inherited is some(before) { result is some(day) and before <= day }
  claim result == inherited
    or (result is some(day)
      and day <= today
      and any change in changes { change.event.start() == day })

  starts = Statement(signed).changes.map(change => change.event.start())
  var days = starts.filter(day => day <= today)
  if signed.household.earlier?.last_change is some(day) { days.push(day) }
  days.max()
}

// A stepchild who turns 26 in the month of the divorce may still be covered, since the next form
// doesn't wait for a birthday's change to start.
fn leaves(signed: History, today: Date, person: Person) -> Bool {
  events = signed.household.events
  events.any(event => event.must_drop(person) and not stays(signed, today, event))
    and not events.any(event => event.kind == :adoption and event.named.has(person.id))
    and not signed.on(today).covers(person)
}

fn stays(signed: History, today: Date, event: Event) -> Bool {
  if event.date > signed.today { return true }
  home = signed.household
  event.status(signed.today) == :closed and home.family.people.any(person => {
    event.must_drop(person)
      and signed.on(today).covers(person)
      and not is_adopted_by(home, person.id, today)
  })
}

fn events_left(signed: History, today: Date, family: Family) -> List<Event> {
  spec events = signed.household.events
  claim every rest in result {
    any event in events { remainder(signed, today, event, family) == rest }
  }

  claim if events.all_distinct(event => event.id) { result.all_distinct(event => event.id) }

  var left = List<Event>()
  for event in signed.household.events {
    if remainder(signed, today, event, family) is some(rest) { left.push(rest) }
  }

  left
}

// What's left of an event on the next form, which has this family.
fn remainder(signed: History, today: Date, event: Event, family: Family) -> Event? {
  claim if result is some(rest) {
    stays(signed, today, event) and rest == Event { ..event, named: rest.named }
  }

  if not stays(signed, today, event) { return none }
  var named = event.named.filter(id => family.find(id) is not none)

  // A late divorce outlasts the adoption that made a stepchild eligible again.
  if event.date <= signed.today {
    named.retain(id => not is_adopted_by(signed.household, id, signed.today))
  }

  // The form would refuse every edit while it had an event that happened to nobody.
  if named.is_empty() and not event.named.is_empty() { return none }
  Event { ..event, named }
}

fn is_adopted_by(home: Household, child: PersonId, day: Date) -> Bool {
  home.events.any(event => event.kind == :adoption and event.named.has(child) and event.date <= day)
}
