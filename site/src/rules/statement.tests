import ./coverage { Election }
import ./household { Household }
import ./samples { dan, day, event, family_of, maya, pia }
import ./wishes { Wish, Wishes }

fn statement_for(happened: Event, medical: Wish) -> Statement {
  current = Coverage {
    medical: Election { plan: :alder_hmo, dependents: [pia.id, maya.id] },
    dental: Election { plan: :dental_basic, dependents: [maya.id] },
  }

  var wanted = Wishes()
  wanted.set(happened.id, :medical, medical)
  home = Household { family: family_of([dan, pia, maya]), current, events: [happened] }
  Statement(History(home, wanted, day("2027-01-08")))
}

test "canceling a plan lists everyone on it, even those whom the event doesn't name" {
  gained = event(10, :gained_other, "2027-01-04", [dan])
  expect statement_for(gained, Wish { plan: :cancel }).losses == [
    Loss { person: dan, benefits: [:medical], event: gained },
    Loss { person: pia, benefits: [:medical], event: gained },
    Loss { person: maya, benefits: [:medical], event: gained },
    Loss { person: maya, benefits: [:dental], event: events.aging_out(maya) },
  ]
}

test "a new plan is a change for each person on it, and a loss for none" {
  moved = event(10, :moved_out, "2027-01-04", [])
  listed = statement_for(moved, Wish {})
  expect listed.changes.filter(change => change.event == moved) == [dan, pia, maya].map(person => {
    Change { person, benefit: :medical, before: :alder_hmo, after: :open_ppo, event: moved }
  })

  expect listed.losses.map(loss => loss.event.kind) == [:aged_out]
  expect listed.periods.map(period => period.from) == [none, day("2027-02-01"), day("2027-05-01")]
}

test "an event that changes nothing starts no period" {
  listed = statement_for(event(10, :moved_nearby, "2027-01-04", []), Wish { plan: :choose(:saver) })
  expect listed.periods.map(period => period.from) == [none, day("2027-05-01")]
}
