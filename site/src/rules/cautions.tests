import random
import time
import ./invented { Invented, days_from, invent }
import ./model { Model }
import ./samples { day }
import ./wishes { Wish }

fn asks_to_cover(caution: Caution, baby: Person) -> Bool {
  match caution {
    :left_out(person, _) | :unreported_birth(person) => person == baby
    :unusable(event) => event.kind == :adoption and event.named.has(baby.id)
    else => false
  }
}

// A baby whose plan ends is among the losses instead, and one whom a divorce names can't be added.
fn is_overlooked(plain: Model, baby: Person) -> Bool {
  plain.period_starts().all(from => plain.plan_on(baby, :medical, from) is none)
    and not plain.given.form.household.events.any(
      it => it.kind == :divorce and it.named.has(baby.id)
    )
}

test "a baby who's on no medical plan is pointed out, whatever else is on the form" (seed: u32) {
  set_time_limit(120s)
  var rng = random.new(seed)
  for _ in 0..10 {
    today = days_from(day("2027-01-01"), rng.below(365))
    plain = Model(invent(edit rng, today))
    found = find(History(plain.given.form.household, plain.given.form.wishes, today))
    for baby in plain.people.filter(person => person.born >= days_from(today, -60)) {
      if is_overlooked(plain, baby) { expect found.any(caution => asks_to_cover(caution, baby)) }
    }
  }
}

// An invented family that's on the HMO, and has crossed the county line a few times.
fn restless(edit rng: random.Rng, today: time.Date) -> Invented {
  var given = invent(edit rng, today)
  given.form.set_current_plan(:medical, Plan.alder_hmo)
  for kind in [events.Kind.moved_out, :moved_in, :moved_in] {
    date = days_from(today, rng.between(-33, 3))
    _ = given.form.save_event(none, kind, date, []) catch :mistake(:repeated) { continue }
  }

  given
}

fn last_plan(given: Invented) -> Plan? {
  plain = Model(given)
  plain.plan_on(plain.people[0], :medical, plain.horizon())
}

// They would end up on the PPO even if each choice of it had been for another plan.
fn is_ppo_unasked(take given: Invented) -> Bool {
  for _, edit wish in given.asked {
    if wish.plan == :choose(:open_ppo) { wish.plan = :choose(:saver) }
  }

  last_plan(given) == :open_ppo
}

test "the HMO is pointed out just when choosing it would undo a PPO that nobody asked for" (
  seed: u32,
) {
  set_time_limit(120s)
  var rng = random.new(seed)
  for _ in 0..10 {
    given = restless(edit rng, days_from(day("2027-01-01"), rng.below(365)))
    var expected = List<Caution>()
    for move in given.form.household.events
        .filter(it => it.kind == :moved_in)
        .sorted_by(it => it.date) {
      var tried = copy given
      tried.asked[(move.id, :medical)] = Wish { plan: :choose(:alder_hmo) }
      if is_ppo_unasked(given) and last_plan(tried) == :alder_hmo {
        expected = [:hmo_open_again(move)]
      }
    }

    found = find(History(given.form.household, given.form.wishes, given.today))
    expect found.filter(caution => caution is :hmo_open_again(_)) == expected
  }
}
