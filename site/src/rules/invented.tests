// Fills in forms at random, by the same calls that the page makes. Dates crowd around deadlines,
// 26th birthdays and the horizon, where a slip would show.
import random { Rng }
import time { Date }
import ./events { Kind }
import ./family { Person, Relation }
import ./form { Form }
import ./plans { Benefit, Plan }
import ./wishes { Wish }

// `asked` is the test's own record of each event's wishes, so that a mix-up in the form's would
// show.
pub data Invented { form: Form, asked: Map<(Int, Benefit), Wish>, today: Date }

pub fn invent(edit rng: Rng, today: Date) -> Invented {
  var filled = Form(), asked = Map<(Int, Benefit), Wish>()
  add_family(edit filled, edit rng, today)
  people = copy filled.household.family.people
  filled.set_lives_in_area(rng.chance(0.8))
  for benefit in Benefit.all {
    filled.set_current_plan(benefit, pick(edit rng, benefit.choices()))
    for id in some_of(edit rng, people[1..], 0.5) {
      filled.set_currently_covered(benefit, id, true)
    }
  }

  for _ in 0..rng.below(8) {
    id = add_event(edit filled, edit rng, today) else continue
    for benefit in Benefit.all {
      wanted = wish_at_random(edit rng, people)
      filled.change_wish(id, benefit, wish => wish = wanted)
      asked[(id, benefit)] = wanted
    }

    if rng.chance(0.1) { filled.remove_event(id) }
  }

  Invented { form: filled, asked, today }
}

// Fills in a next form: perhaps a new child or a slip in step 2, and an event or two with their
// choices.
pub fn go_on(edit rng: Rng, edit filled: Form, today: Date) {
  if rng.chance(0.5) {
    born = min(lately(edit rng, today), today)
    _ = filled.save_person(none, "Child {rng.below(1_000_000)}", :child, born)
  }

  people = copy filled.household.family.people
  touched = pick(edit rng, Benefit.all)
  if rng.chance(0.2) {
    filled.set_current_plan(touched, pick(edit rng, touched.choices()))
  }

  for id in some_of(edit rng, people[1..], 0.1) {
    filled.set_currently_covered(touched, id, rng.chance(0.5))
  }

  for _ in 0..=rng.below(2) {
    id = add_event(edit filled, edit rng, today) else continue
    for benefit in Benefit.all {
      wanted = wish_at_random(edit rng, people)
      filled.change_wish(id, benefit, wish => wish = wanted)
    }
  }
}

pub fn days_from(day: Date, days: Int) -> Date { Date.from_day_number(day.day_number() + days) }

fn pick<T: Copy>(edit rng: Rng, choices: [T]) -> T { choices[rng.below(choices.size)] }

fn some_of(edit rng: Rng, people: [Person], share: F64) -> List<Int> {
  var ids = List<Int>()
  for person in people {
    if rng.chance(share) { ids.push(person.id) }
  }

  ids
}

fn lately(edit rng: Rng, today: Date) -> Date {
  edges = [-1, 0, 30, 31, 60, 61, today.day - 1, today.day]
  days_ago = if rng.chance(0.4) { pick(edit rng, edges) } else { rng.below(36) }
  days_from(today, -days_ago)
}

fn add_family(edit filled: Form, edit rng: Rng, today: Date) {
  grown = Date { year: 1980, month: 5, day: 14 }
  _ = filled.save_person(none, "Dan", :employee, grown)
  if rng.chance(0.8) { _ = filled.save_person(none, "Pia", :spouse, grown) }
  for name in ["Maya", "Theo", "Wren"] {
    if rng.chance(0.3) { continue }

    // A child is a baby, is at school, or is about 25, 26 or 27.
    years = pick(edit rng, [0, 0, 0, 9, 25, 26, 26, 27])
    born = if years == 0 {
      min(lately(edit rng, today), today)
    } else {
      days_from(today, rng.between(-45, 45) - years * 1461 / 4)
    }

    _ = filled.save_person(none, name, :child, born)
  }
}

// Returns none if the form refuses the event, as it does a second wedding.
fn add_event(edit filled: Form, edit rng: Rng, today: Date) -> Int? {
  people = copy filled.household.family.people
  children = some_of(edit rng, people.filter(person => person.relation == :child), 0.4)
  kind = pick(edit rng, Kind.all)
  named: List<Int> = match kind {
    :birth | :adoption | :aged_out => children
    :marriage | :divorce =>
      people.filter(person => person.relation == :spouse).map(person => person.id) + children
    :lost_other | :gained_other => some_of(edit rng, people, 0.5)
    :moved_out | :moved_in | :moved_nearby => []
  }

  filled.save_event(none, kind, lately(edit rng, today), named) catch _ { return none }
}

// This asks for anything, even another benefit's plan, as an old wish might once the facts change.
fn wish_at_random(edit rng: Rng, people: [Person]) -> Wish {
  plan = pick(edit rng, Plan.all)
  Wish {
    plan: pick<wishes.PlanWish>(edit rng, [
      :keep,
      :cancel,
      :choose(plan),
      :choose(plan),
      :choose(plan),
    ]),
    added: some_of(edit rng, people, 0.7),
    dropped: some_of(edit rng, people, 0.6),
  }
}
