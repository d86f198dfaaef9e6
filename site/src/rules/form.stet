// Everything that the employee has entered, and the ways to change it.
import json { Json }
import time { Date }
import unicode
import ./calendar { EnteredDate }
import ./carry
import ./coverage { Election }
import ./events { Event, Kind }
import ./family { Person, PersonId, Relation }
import ./household { Household }
import ./mistakes { Mistake }
import ./payroll { Payroll }
import ./plans { Benefit, Plan }
import ./repayment { Repayment }
import ./upgrades { FormV1 }
import ./wishes { Wish, Wishes }

// Why a person or an event can't be saved. `outdated` means that the edit was begun on a form that
// has since changed, as from another tab.
pub type Refusal = mistake(Mistake) | outdated

// Why a person can't be removed.
pub type InUse = still_covered(name: Text) | still_named(name: Text)

pub type Form {
  pub readonly household: Household = Household {},
  pub readonly wishes: Wishes = Wishes(),
  pub readonly repayment: Repayment = :installments,
  // An id is never used twice, so an old wish can't come to mean someone else.
  next_id: Int = 1,
}
  // Wishes find their event by its id, and so do the rows that are drawn.
  // allow(slow-guard): A form has a handful of people and events.
  claim @household.has_distinct_ids() and @household.has_ids_below(@next_id)
  // A birthday that could be entered would be a way to drop anyone, with no deadline.
  claim every event in @household.events { event.kind != :aged_out }
  // Short of erasing a next form, no edit changes what the earlier forms left it.
  claim every pub method except [clear] { keeps_what_was_carried(old self, self) }

spec fn keeps_what_was_carried(was: Form, now: Form) -> Bool {
  if was.is_next() {
    now.household.current == was.household.current
      and now.household.earlier == was.household.earlier
  } else {
    true
  }
}

pub Form is Json {
  version = 2
  fn upgrade(take old: FormV1) -> Form {
    household = old.upgraded_household()
    Form { household, wishes: old.wishes, repayment: old.repayment, next_id: old.next_id }
  }
}

pub fn Form.new() -> Form { Form {} }

// Whether this was started from an earlier form.
pub fn Form.is_next(self) -> Bool { @household.earlier is not none }

pub fn Form.clear(edit self) {
  claim @next_id == old @next_id

  self = Form { next_id: @next_id }
}

// `paid` is this form's paychecks, as they stand under its signature.
pub fn Form.carried_forward(self, paid: Payroll, today: Date) -> Form {
  proved require paid.history.household == @household

  household = carry.forward(paid, today)
  wishes = @wishes.under(household.events.map(event => event.id))
  Form { ..self, household, wishes, repayment: :installments }
}

// Adds a person, or corrects the `existing` one, as the caller last saw them. Returns their id.
pub fn Form.save_person(
  edit self,
  existing: Person?,
  name: Str,
  relation: Relation,
  born: EnteredDate,
) -> PersonId {
  claim if fails { identical(self, old self) }
  claim @household.current == old @household.current and @wishes == old @wishes
  claim if succeeds and existing is none { result == old @next_id }

  // A correction never replaces anything that its author hasn't seen.
  claim if succeeds and existing is some(seen) { old @household.family.people.has(seen) }

  // A correction can't take anyone out of the family, or change how they're related.
  claim every was in old @household.family.people {
    any now in @household.family.people { now.id == was.id and now.relation == was.relation }
  }

  if existing is some(seen) and not @household.family.people.has(seen) { fail Refusal.outdated }
  person = Person { id: existing?.id else @next_id, name: unicode.trim(name), relation, born }
  var home = @household
  if not home.family.put(person) { fail Refusal.outdated }
  for edit event in home.events {
    if event.kind == :birth and event.named.has(person.id) { event.date = born }
  }

  @accept(home)
  person.id
}

// Adds an event, or corrects the `existing` one, as the caller last saw it. Returns its id.
pub fn Form.save_event(
  edit self,
  existing: Event?,
  kind: Kind,
  date: EnteredDate,
  named: [PersonId],
) -> Int {
  claim if fails { identical(self, old self) }
  claim @household == Household { ..old @household, events: @household.events }
    and @wishes == old @wishes
  claim if succeeds and existing is none { result == old @next_id }
  claim if succeeds and existing is some(seen) { old @household.events.has(seen) }

  var event = Event { id: existing?.id else @next_id, kind, date, named }
  if kind == :birth and named is [child] and @household.family.find(child) is some(baby) {
    event.date = baby.born
  }

  var home = @household
  if existing is some(seen) {
    at = home.events.find_where(other => other == seen) else fail Refusal.outdated
    home.events[at] = event
  } else {
    home.events.push(event)
  }

  @accept(home)
  event.id
}

fn Form.accept(edit self, take home: Household) {
  proved require home.has_distinct_ids() and home.has_ids_below(@next_id + 1)

  if mistakes.find(home) is some(mistake) { fail Refusal.mistake(mistake) }
  @household = home
  @next_id += 1
}

// Deleting someone who's covered would end their coverage with no event, and with no word of it on
// the review page.
pub fn Form.remove_person(edit self, id: PersonId) {
  claim every person in old @household.family.people {
    if Benefit.all.any(benefit => @household.current.of(benefit).covers(person)) {
      @household.family.people.has(person)
    }
  }

  claim @household.current == old @household.current

  person = @household.family.find(id) else return
  if @household.current.covers(person) { fail InUse.still_covered(person.name) }

  if @household.events.any(event => event.named.has(id)) { fail InUse.still_named(person.name) }
  @household.family.remove(id)
}

pub fn Form.remove_event(edit self, id: Int) {
  claim @household == Household { ..old @household, events: @household.events }
  claim every event in old @household.events { @household.events.has(event) == (event.id != id) }

  @household.events.retain(event => event.id != id)
  for benefit in Benefit.all { @wishes.set(id, benefit, Wish {}) }
}

// A next form has the coverage that was signed for, so these two leave it alone.
pub fn Form.set_current_plan(edit self, benefit: Benefit, plan: Plan?) {
  if @is_next() { return }
  dependents = if plan is none { [] } else { @household.current.of(benefit).dependents }
  @household.current.set(benefit, Election { plan, dependents })
}

pub fn Form.set_currently_covered(edit self, benefit: Benefit, id: PersonId, is_covered: Bool) {
  if @is_next() { return }
  var election = copy @household.current.of(benefit)
  family.set_listed(edit election.dependents, id, is_covered)
  @household.current.set(benefit, election)
}

pub fn Form.set_lives_in_area(edit self, lives_in_area: Bool) {
  @household.lives_in_area = lives_in_area
}

pub fn Form.set_repayment(edit self, repayment: Repayment) { @repayment = repayment }

pub fn Form.change_wish(edit self, event: Int, benefit: Benefit, change: pure fn(edit Wish)) {
  claim @household == old @household
  claim every other_event: Int {
    every other_benefit: Benefit {
      (other_event == event and other_benefit == benefit)
        or @wishes.get(other_event, other_benefit) == (old @wishes).get(other_event, other_benefit)
    }
  }

  var wish = @wishes.get(event, benefit)
  change(edit wish)
  @wishes.set(event, benefit, wish)
}
