import ./samples { dan, family_of, maya, pia, theo }

fn priced(dependents: [PersonId]) -> (Tier, Usd)? {
  election = Election { plan: :open_ppo, dependents }
  election.charge(family_of([dan, pia, maya, theo])).map(charge => (charge.tier, charge.price))
}

test "the tier and the price follow from who is covered" {
  expect priced([]) == some((:employee_only, 148.00))
  expect priced([pia.id]) == some((:with_spouse, 342.00))
  expect priced([maya.id]) == some((:with_children, 281.00))
  expect priced([maya.id, theo.id]) == some((:with_children, 281.00))
  expect priced([theo.id, pia.id]) == some((:family, 497.00))
}

test "with no plan, nobody is covered and nothing is charged" {
  election = Election { dependents: [pia.id] }
  expect not election.covers(dan) and not election.covers(pia)
  expect election.charge(family_of([dan, pia])) is none
}

test "each benefit has its own tier in the total" {
  coverage = Coverage {
    medical: Election { plan: :alder_hmo, dependents: [pia.id, maya.id] },
    dental: Election { plan: :dental_plus, dependents: [pia.id] },
    vision: Election { plan: :clear_sight },
  }

  expect coverage.monthly_total(family_of([dan, pia, maya])) == 380.75
}
