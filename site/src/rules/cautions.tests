import random
import ./invented { days_from, invent }
import ./model { Model }
import ./samples { day }

fn asks_to_cover(caution: Caution, baby: Person) -> Bool {
  match caution {
    :left_out(person, _) | :unreported_birth(person) => person == baby
    :unusable(event) => event.kind == :adoption and event.named.has(baby.id)
    else => false
  }
}

// A baby whose plan ends is among the losses instead, and one whom a divorce names can't be added.
fn is_overlooked(plain: Model, baby: Person) -> Bool {
  plain.period_starts().all(from => plain.plan_on(baby, :medical, from) is none)
    and not plain.given.form.household.events.any(
      it => it.kind == :divorce and it.named.has(baby.id)
    )
}

test "a baby who's on no medical plan is pointed out, whatever else is on the form" (seed: u32) {
  set_time_limit(120s)
  var rng = random.new(seed)
  for _ in 0..10 {
    today = days_from(day("2027-01-01"), rng.below(365))
    plain = Model(invent(edit rng, today))
    found = find(History(plain.given.form.household, plain.given.form.wishes, today))
    for baby in plain.people.filter(person => person.born >= days_from(today, -60)) {
      if is_overlooked(plain, baby) { expect found.any(caution => asks_to_cover(caution, baby)) }
    }
  }
}
