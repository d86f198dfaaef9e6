// The choices that one event opens for one benefit, and the election that comes of making them.
import time { Date }
import ./coverage { Election }
import ./events { Event }
import ./family { Person }
import ./handbook
import ./household { Household, Ineligibility }
import ./plans { Benefit, Plan }
import ./wishes { PlanWish, Wish }

// The plan that a family is moved to if it leaves the HMO's area and doesn't choose another.
pub const fallback_plan = Plan.open_ppo

pub data Offer {
  household: Household,
  as_of: Date,
  event: Event,
  benefit: Benefit,
  before: Election,
}

// Why a plan can't be chosen.
pub type Lock = not_opened | outside_area

// A plan of none stands for having no coverage.
pub fn Offer.lock(self, plan: Plan?) -> Lock? {
  claim (result is none)
    == handbook.lets_choose(@household, @as_of, @event, @benefit, @before.plan, plan)

  if plan == @before.plan {
    return if @must_switch() { :outside_area } else { none }
  }

  if not @opens(plan) { return :not_opened }
  if plan == :alder_hmo and not @household.stays_in_area(@event.start(), @as_of) {
    return :outside_area
  }

  none
}

fn Offer.opens(self, plan: Plan?) -> Bool {
  if @household.is_moot(@event, @as_of) { return false }
  employee = @household.family.people.first() else return false
  chosen = plan else return @event.may_drop(employee)
  if chosen.benefit != @benefit { return false }
  if @before.plan is none { @event.may_add(employee) } else { @event.may_switch(@benefit) }
}

pub fn Offer.must_switch(self) -> Bool {
  @event.kind == :moved_out and @benefit == :medical and @before.plan == :alder_hmo
}

// What can happen to one dependent.
pub type Option = may_add | may_drop | must_drop | stays_on | stays_off | ineligible(Ineligibility)

pub fn Offer.option(self, person: Person) -> Option {
  spec is_covered = @before.covers(person)
  claim (result == :may_add)
    == (not is_covered and handbook.lets_add(@household, @as_of, @event, person))
  claim (result == :must_drop) == (is_covered and handbook.makes_leave(@event, person))
  claim (result is :may_drop | :must_drop) == (is_covered and handbook.lets_leave(@event, person))

  if @before.covers(person) {
    if @event.must_drop(person) { return :must_drop }
    return if @event.may_drop(person) { :may_drop } else { :stays_on }
  }

  if @event.must_drop(person) { return :stays_off }
  if @household.why_ineligible(person, @event.start(), @as_of) is some(reason) {
    return :ineligible(reason)
  }

  if @household.is_moot(@event, @as_of) { return :stays_off }
  if @event.may_add(person) { :may_add } else { :stays_off }
}

// Whether there's anything here to choose, or to be told about.
pub fn Offer.is_open(self) -> Bool {
  // The page hides an offer that isn't open, so such an offer has to have no choice in it.
  claim result or every plan: Plan? { plan == @before.plan or @lock(plan) is not none }
  claim result or every person in @household.family.people {
    person.relation == :employee or @option(person) is not :may_add | :may_drop | :must_drop
  }

  if @benefit.choices().any(plan => plan != @before.plan and @lock(plan) is none) { return true }
  @household.family.dependents().any(person => @option(person) is :may_add | :may_drop | :must_drop)
}

// To choose the plan that one already has is to ask for nothing.
pub fn Offer.wish_for(self, plan: Plan?) -> PlanWish {
  if plan == @before.plan { return :keep }
  if plan is some(chosen) { :choose(chosen) } else { :cancel }
}

fn Offer.plan_after(self, wish: Wish) -> Plan? {
  match wish.plan {
    :cancel if @lock(none) is none => none
    :choose(plan) if @lock(plan) is none => plan
    else => if @must_switch() { fallback_plan } else { @before.plan }
  }
}

fn Offer.keeps(self, person: Person, wish: Wish) -> Bool {
  match @option(person) {
    :may_add => wish.added.has(person.id)
    :may_drop => not wish.dropped.has(person.id)
    :stays_on => true
    :must_drop | :stays_off | :ineligible(_) => false
  }
}

pub fn Offer.grant(self, wish: Wish) -> Election {
  spec people = @household.family.people
  claim handbook.grants(@household, @as_of, @event, @benefit, wish, @before, result)
  claim every person in people {
    handbook.permits(@event, @household.family, person, @benefit, @before, result)
  }

  // A dependent joins only if they were asked for, and are eligible.
  claim every person in people {
    if person.relation != :employee and result.covers(person) and not @before.covers(person) {
      wish.added.has(person.id)
        and @household.why_ineligible(person, @event.start(), @as_of) is none
    }
  }

  // Nobody leaves unless that was asked for or required, and whoever has to leave does.
  claim every person in people {
    if @event.must_drop(person) {
      not result.covers(person)
    } else if @before.covers(person) and not result.covers(person) {
      wish.dropped.has(person.id) or wish.plan == :cancel
    }
  }

  // Whatever is open and asked for is granted.
  claim if wish.plan is :choose(plan) and @lock(plan) is none { result.plan == plan }
  claim if wish.plan == :cancel and @lock(none) is none { result.plan is none }
  claim every person in people {
    if person.relation != :employee and result.plan is not none {
      match @option(person) {
        :may_add => result.covers(person) == wish.added.has(person.id)
        :may_drop => result.covers(person) != wish.dropped.has(person.id)
        else => true
      }
    }
  }

  plan = @plan_after(wish) else return Election {}
  kept = @household.family.dependents().filter(person => @keeps(person, wish))
  Election { plan, dependents: kept.map(person => person.id) }
}
