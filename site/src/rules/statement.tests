import random
import ./coverage { Election }
import ./household { Household }
import ./invented { days_from, invent }
import ./model { Model }
import ./samples { dan, day, event, family_of, maya, pia }
import ./wishes { Wish, Wishes }

fn statement_for(happened: Event, medical: Wish) -> Statement {
  current = Coverage {
    medical: Election { plan: :alder_hmo, dependents: [pia.id, maya.id] },
    dental: Election { plan: :dental_basic, dependents: [maya.id] },
  }

  var wanted = Wishes()
  wanted.set(happened.id, :medical, medical)
  home = Household { family: family_of([dan, pia, maya]), current, events: [happened] }
  Statement(History(home, wanted, day("2027-01-08")))
}

test "canceling a plan lists everyone on it, even those whom the event doesn't name" {
  gained = event(10, :gained_other, "2027-01-04", [dan])
  expect statement_for(gained, Wish { plan: :cancel }).losses == [
    Loss { person: dan, benefits: [:medical], event: gained },
    Loss { person: pia, benefits: [:medical], event: gained },
    Loss { person: maya, benefits: [:medical], event: gained },
    Loss { person: maya, benefits: [:dental], event: events.aging_out(maya) },
  ]
}

test "a new plan is a change for each person on it, and a loss for none" {
  moved = event(10, :moved_out, "2027-01-04", [])
  listed = statement_for(moved, Wish {})
  expect listed.changes.filter(change => change.event == moved) == [dan, pia, maya].map(person => {
    Change { person, benefit: :medical, before: :alder_hmo, after: :open_ppo, event: moved }
  })

  expect listed.losses.map(loss => loss.event.kind) == [:aged_out]
  expect listed.periods.map(period => period.from) == [none, day("2027-02-01"), day("2027-05-01")]
}

test "an event that changes nothing starts no period" {
  listed = statement_for(event(10, :moved_nearby, "2027-01-04", []), Wish { plan: :choose(:saver) })
  expect listed.periods.map(period => period.from) == [none, day("2027-05-01")]
}

// The days run over two years' ends and a leap day.
fn models_from(seed: Int, count: Int) -> List<Model> {
  var rng = random.new(seed), models = List<Model>()
  for _ in 0..count {
    today = days_from(day("2026-01-01"), rng.below(900))
    models.push(Model(invent(edit rng, today)))
  }

  models
}

test "the statement agrees with a plain model of the handbook" (seed: u32) {
  set_time_limit(120s)
  for plain in models_from(seed, 20) {
    home = plain.given.form.household
    listed = Statement(History(home, plain.given.form.wishes, plain.given.today))
    expect listed.changes.map(it => (it.person, it.benefit, it.before, it.after, it.event))
      == plain.rows.map(it => (it.person, it.benefit, it.before, it.after, it.event))
    expect listed.losses.map(loss => (loss.person, loss.event, loss.benefits))
      == plain.losses().map(rows => (rows[0].person, rows[0].event, rows.map(row => row.benefit)))
    expect listed.periods.map(it => (it.from, it.coverage.monthly_total(home.family).units))
      == plain.period_starts().map(from => (from, plain.total_cents(from)))
  }
}

test "the invented forms reach each kind of change that an event permits, and every price" {
  var changes = Set<(events.Kind, Bool, Bool)>(), prices = Set<(Plan, Text)>()
  for plain in models_from(1, 500) {
    for row in plain.rows {
      changes.add((row.event.kind, row.before is none, row.after is none))
      if plain.bill(row.benefit, row.from) is some(bill) { prices.add((bill.plan, bill.tier)) }
    }
  }

  // Five kinds of event add people, six switch plans and four drop people.
  expect changes.size == 5 + 6 + 4
  expect prices.size == 6 * 4
}
