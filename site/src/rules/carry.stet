// What a signed form leaves for the next one, which is `started_on` the signing day or later. Each
// `signed` history here is as of its signing day.
import time { Date }
import ./earlier_forms { EarlierForms, Remembered }
import ./events { Event }
import ./family { Family, Person, PersonId }
import ./history { History }
import ./household { Household }
import ./payroll { Payroll }
import ./statement { Change, Statement }

// The first day on which the next form can be started, if it has to wait. It waits for the last
// signed change under an entered event to start, since the current coverage has no dates.
pub fn next_form_opens_on(signed: History) -> Date? {
  spec changes = Statement(signed).changes
  claim every change in changes {
    change.event.kind == :aged_out or (result is some(day) and change.event.start() <= day)
  }

  claim if result is some(day) {
    any change in changes {
      change.event.kind != :aged_out and change.event.start() == day
    }
  }

  entered = Statement(signed).changes.filter(change => change.event.is_entered())
  entered.map(change => change.event.start()).max()
}

// `paid` is the signed form's paychecks, as they stand.
pub fn forward(paid: Payroll, started_on: Date) -> Household {
  spec was = paid.history.household
  claim result.current == paid.history.on(started_on)
  claim every person in result.family.people { was.family.people.has(person) }

  // Only a divorce takes anyone out of the family, and never someone who's covered or adopted.
  claim every person in was.family.people {
    result.family.people.has(person)
      or (not result.current.covers(person)
        and (any event in was.events {
          event.must_drop(person) and event.date <= paid.history.as_of
        })
        and not any event in was.events { event.kind == :adoption and event.named.has(person.id) })
  }

  // Only later events and a late divorce stay.
  claim every event in result.events {
    (any known in was.events { event == Event { ..known, named: event.named } })
      and (event.date > paid.history.as_of
        or (event.kind == :divorce and event.status(paid.history.as_of) == :closed))
  }

  claim if was.has_distinct_ids() { result.has_distinct_ids() }
  claim result.earlier is some(earlier)
    and earlier.last_change == last_carried_change(paid.history, started_on)
  claim paid.is_kept_by(result.adjustments(), result, started_on)

  (signed, home) = (paid.history, paid.history.household)
  past = Household { ..home, events: home.events.filter(event => event.date <= signed.as_of) }
  family = home.family.without(person => leaves(signed, started_on, person))
  next = Household {
    family,
    current: signed.on(started_on),
    events: events_left(signed, started_on, family),
    lives_in_area: past.stays_in_area(signed.as_of, signed.as_of),
  }

  changes = Statement(signed).changes
  people = family.people.map(person => remember(person, past, signed.as_of, changes, next.events))
  earlier = EarlierForms {
    last_change: last_carried_change(signed, started_on),
    people: people.filter(it => not it.is_blank()),
    adjustments: paid.left_for(next, started_on),
  }

  Household { ..next, earlier }
}

// Adds what the signed form says of a person to what it knew of them. `past` has the events that
// had happened by its signing day, and `left` has those that stay on the next form.
fn remember(
  person: Person,
  past: Household,
  signed_on: Date,
  changes: [Change],
  left: [Event],
) -> Remembered {
  known = past.remembered(person)
  was_added = known.was_added or changes.any(it => it.person == person and it.before is none)
  if person.relation != :child { return Remembered { id: person.id, was_added } }

  arrivals = past.events.filter(event => event.welcomes(person))
  has_joined = (known.has_joined or not arrivals.is_empty())
    and past.why_ineligible(person, signed_on, signed_on) != :divorced

  // A divorce is done with a child once it stops naming them, and a later one has no say over them.
  is_stepchild = (known.is_stepchild or arrivals.any(event => event.kind == :marriage))
    and (not past.events.any(event => event.must_drop(person))
      or left.any(event => event.must_drop(person)))

  var own_from = arrivals.filter(event => event.makes_own(person)).map(event => event.date)
  if known.own_since is some(day) { own_from.push(day) }
  Remembered { id: person.id, has_joined, was_added, is_stepchild, own_since: own_from.min() }
}

// The latest change that's carried forward, from this form or one before it. A 26th birthday that
// has yet to take effect isn't one, since the next form has it as its own.
pub fn last_carried_change(signed: History, started_on: Date) -> Date? {
  spec changes = Statement(signed).changes
  spec inherited = signed.household.earlier?.last_change
  claim every change in changes {
    change.event.start() > started_on or (result is some(day) and change.event.start() <= day)
  }

  claim if inherited is some(before) { result is some(day) and before <= day }
  claim result == inherited
    or (result is some(day)
      and day <= started_on
      and any change in changes { change.event.start() == day })

  starts = Statement(signed).changes.map(change => change.event.start())
  var days = starts.filter(day => day <= started_on)
  if signed.household.earlier?.last_change is some(day) { days.push(day) }
  days.max()
}

// A stepchild who turns 26 in the month of the divorce may still be covered, since the next form
// doesn't wait for a birthday's change to start.
fn leaves(signed: History, started_on: Date, person: Person) -> Bool {
  events = signed.household.events
  events.any(event => event.must_drop(person) and not stays(signed, started_on, event))
    and not events.any(event => event.kind == :adoption and event.named.has(person.id))
    and not signed.on(started_on).covers(person)
}

fn stays(signed: History, started_on: Date, event: Event) -> Bool {
  if event.date > signed.as_of { return true }
  home = signed.household
  event.status(signed.as_of) == :closed and home.family.people.any(person => {
    event.must_drop(person)
      and signed.on(started_on).covers(person)
      and not is_adopted_by(home, person.id, started_on)
  })
}

fn events_left(signed: History, started_on: Date, family: Family) -> List<Event> {
  spec events = signed.household.events
  claim every rest in result {
    any event in events { remainder(signed, started_on, event, family) == rest }
  }

  claim if events.all_distinct(event => event.id) { result.all_distinct(event => event.id) }

  var left = List<Event>()
  for event in signed.household.events {
    if remainder(signed, started_on, event, family) is some(rest) { left.push(rest) }
  }

  left
}

// What's left of an event on the next form, which has this family.
fn remainder(signed: History, started_on: Date, event: Event, family: Family) -> Event? {
  claim if result is some(rest) {
    stays(signed, started_on, event) and rest == Event { ..event, named: rest.named }
  }

  if not stays(signed, started_on, event) { return none }
  var named = event.named.filter(id => family.find(id) is not none)

  // A late divorce outlasts the adoption that made a stepchild eligible again.
  if event.date <= signed.as_of {
    named.retain(id => not is_adopted_by(signed.household, id, signed.as_of))
  }

  // The form would refuse every edit while it had an event that happened to nobody.
  if named.is_empty() and not event.named.is_empty() { return none }
  Event { ..event, named }
}

fn is_adopted_by(home: Household, child: PersonId, day: Date) -> Bool {
  home.events.any(event => event.kind == :adoption and event.named.has(child) and event.date <= day)
}
