// Things that the employee probably doesn't mean or hasn't noticed.
import ./conflicts { Conflict }
import ./events { Event }
import ./family { Person }
import ./harms
import ./history { History }
import ./offer { Offer, fallback_plan }
import ./plans { Plan }

pub type Caution =
  // This kind alone stops the form from being signed.
  | conflict(Conflict)
  // An event's deadline has passed, or it hasn't happened yet.
  | unusable(Event)
  // Lost coverage or an adoption is in time, but names nobody who's eligible.
  | moot(Event)
  // A new baby is in the family, but the birth hasn't been entered.
  | unreported_birth(Person)
  // An event lets someone join the medical plan, and they haven't.
  | left_out(Person, Event)
  // A newcomer whom no form added is marked as covered, so this one won't ask for them to be added.
  | covered_too_soon(Person, Event)
  // A divorce's deadline has passed, and someone whom it names is still covered.
  | covered_too_long(Person)
  | hmo_out_of_area
  // A move out put the family on the PPO unasked, and this move back lets them choose the HMO.
  | hmo_open_again(Event)

pub fn find(history: History) -> List<Caution> {
  // A family that's left on the HMO is told if it lives outside the county.
  claim if history.on(history.horizon()).medical.plan == :alder_hmo {
    harms.is_in_county_today(history) or result.has(:hmo_out_of_area)
  }

  home = history.household
  var found = List<Caution>()
  if conflicts.first(history) is some(conflict) { found.push(:conflict(conflict)) }
  for event in home.events {
    if event.status(history.as_of) != :open {
      found.push(:unusable(event))
    } else if home.is_moot(event, history.as_of) {
      found.push(:moot(event))
    }

    named = home.family.people.filter(person => event.named.has(person.id))
    for person in named {
      if wrongly_covered(person, event, history) is some(caution) { found.push(caution) }
      if is_left_out(person, event, history) { found.push(:left_out(person, event)) }
    }
  }

  for person in home.family.people {
    if is_unreported_baby(person, history) { found.push(:unreported_birth(person)) }
  }

  horizon = history.horizon()
  if history.on(horizon).medical.plan == :alder_hmo
      and not home.stays_in_area(horizon, history.as_of) {
    found.push(:hmo_out_of_area)
  }

  if way_back_to_hmo(history) is some(move) { found.push(:hmo_open_again(move)) }
  found
}

fn way_back_to_hmo(history: History) -> Event? {
  at = try history.steps.find_last_where(
    step => step.before.medical.plan != step.after.medical.plan
  )
  (leaving, since) = (history.offer(history.steps[at], :medical), history.steps[at..])
  if not leaving.must_switch() or since[0].after.medical.plan != fallback_plan { return none }

  // A later event's choice of the PPO counts too, since it would replace the HMO.
  is_asked = since.any(step => {
    history.wishes.get(step.event.id, :medical).plan == :choose(fallback_plan)
      and Offer { ..leaving, event: step.event }.lock(fallback_plan) is none
  })

  if is_asked { return none }
  since.last_where(step => {
    step.event.kind == :moved_in and history.offer(step, :medical).lock(Plan.alder_hmo) is none
  })?.event
}

fn wrongly_covered(person: Person, event: Event, history: History) -> Caution? {
  home = history.household
  match event.status(history.as_of) {
    :closed if event.must_drop(person) and is_overstaying(person, history) =>
      :covered_too_long(person)
    :open
      if event.welcomes(person)
        and home.current.covers(person)
        and not home.remembered(person).was_added => :covered_too_soon(person, event)
    else => none
  }
}

fn is_overstaying(person: Person, history: History) -> Bool {
  today = history.as_of
  history.household.why_ineligible(person, today, today) == :divorced
    and history.on(today).covers(person)
}

fn is_left_out(person: Person, event: Event, history: History) -> Bool {
  start = event.start()
  event.status(history.as_of) == :open
    and event.may_add(person)
    and history.household.why_ineligible(person, start, history.as_of) is none
    and not history.on(start).medical.covers(person)
}

// A wedding that names the baby stands in for the birth only while it can be used to add them.
fn is_unreported_baby(person: Person, history: History) -> Bool {
  home = history.household
  is_carried_forward = home.remembered(person).has_joined and home.current.medical.covers(person)
  person.relation == :child
    and not is_carried_forward
    and events.birth_of(person).status(history.as_of) == :open
    and not home.events.any(
      event => event.welcomes(person)
        and (event.kind != :marriage or event.status(history.as_of) == :open)
    )
}
