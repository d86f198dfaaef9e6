// Who is on which plan at one time, and what that costs.
import json { Json }
import ./family { Family, Person, PersonId }
import ./plans { Benefit, Plan, Tier, Usd }

// The choice for one benefit. The employee holds the plan, so with no plan nobody is covered.
pub data Election { plan: Plan? = none, dependents: List<PersonId> = [] }

pub fn Election.plan_for(self, person: Person) -> Plan? {
  claim result is none or result == @plan

  if person.relation == :employee or @dependents.has(person.id) { @plan } else { none }
}

pub fn Election.covers(self, person: Person) -> Bool {
  claim result
    == (@plan is not none and (person.relation == :employee or @dependents.has(person.id)))

  @plan_for(person) is not none
}

pub data Coverage {
  medical: Election = Election {},
  dental: Election = Election {},
  vision: Election = Election {},
}

pub Coverage is Json

pub fn build(elect: fn(Benefit) -> Election) -> Coverage {
  Coverage { medical: elect(:medical), dental: elect(:dental), vision: elect(:vision) }
}

pub fn Coverage.of(self, benefit: Benefit) -> read Election {
  match benefit {
    :medical => @medical
    :dental => @dental
    :vision => @vision
  }
}

pub fn Coverage.covers(self, person: Person) -> Bool {
  Benefit.all.any(benefit => @of(benefit).covers(person))
}

pub fn Coverage.set(edit self, benefit: Benefit, take election: Election) {
  claim @of(benefit) == election
  claim every other: Benefit { other == benefit or @of(other) == (old self).of(other) }

  match benefit {
    :medical => @medical = election
    :dental => @dental = election
    :vision => @vision = election
  }
}

// What one plan costs. No Charge can exist whose tier or price doesn't fit its people.
pub type Charge {
  pub readonly plan: Plan,
  pub readonly people: List<Person>,
  pub readonly tier: Tier,
  pub readonly price: Usd,
}
  claim @tier.matches(@people)
  claim @price == @plan.monthly_price(@tier)

pub fn Election.charge(self, family: Family) -> Charge? {
  claim result?.plan == @plan
  claim if result is some(charge) {
    every person: Person {
      charge.people.has(person) == (family.people.has(person) and @covers(person))
    }
  }

  plan = try @plan
  people = family.people.filter(person => @covers(person))
  tier = plans.tier_for(people)
  Charge { plan, people, tier, price: plan.monthly_price(tier) }
}

pub fn Coverage.monthly_total(self, family: Family) -> Usd {
  claim result.units
    == cents_for(@medical, family) + cents_for(@dental, family) + cents_for(@vision, family)

  Benefit.all.filter_map(benefit => @of(benefit).charge(family)).sum(charge => charge.price)
}

spec fn cents_for(election: Election, family: Family) -> Int {
  claim 0 <= result <= 1_000_000

  if election.charge(family) is some(charge) { charge.price.units } else { 0 }
}

// Two elections cost the same if they put the same people on the same plan.
pub proof fn same_people_cost_the_same(
  election: Election,
  family: Family,
  other: Election,
  fewer: Family,
) {
  require not fewer.people.is_empty() and every person in fewer.people { family.people.has(person) }
  require every person in family.people {
    election.plan_for(person)
      == if fewer.people.has(person) { other.plan_for(person) } else { none }
  }

  claim election.charge(family)?.price == other.charge(fewer)?.price

  prove family.people.has(fewer.people[0])

  if election.charge(family) is some(charge) and other.charge(fewer) is some(same) {
    prove every person: Person { charge.people.has(person) == same.people.has(person) }
    prove charge.tier == same.tier
  }
}
