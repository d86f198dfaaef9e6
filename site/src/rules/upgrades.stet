// The layouts in which older versions of the page saved a form, and what each means today. A form
// is converted as it's read, so no other rule has to know how old it is.
import json { Json }
import time { Date }
import ./coverage { Coverage }
import ./earlier_forms { Adjustment, EarlierForms, Remembered }
import ./events { Event }
import ./family { Family, Person, PersonId }
import ./filing { Signing }
import ./form { Form }
import ./household { Household }
import ./repayment { Repayment, RepaymentChange }
import ./wishes { Wishes }

// This kept the signature and the change in the way of paying side by side.
pub type FilingV1 {
  pub readonly form: Form = Form(),
  signed_on: Date? = none,
  repayment_changed_on: Date? = none,
  fixed_installments: Size = 0,
}
  claim @signed_on is not none or @repayment_changed_on is none
  claim @repayment_changed_on is not none or @fixed_installments == 0

pub FilingV1 is Json

pub fn FilingV1.signing(self) -> Signing? {
  signed_on = try @signed_on
  changed_on = @repayment_changed_on else return Signing { day: signed_on }
  repayment_change = RepaymentChange { day: changed_on, paychecks_missed: @fixed_installments }
  Signing { day: signed_on, repayment_change }
}

// This kept what earlier forms left in three places: `carried`, `welcomed` and `earlier`.
pub type FormV1 {
  household: HouseholdV1 = HouseholdV1 {},
  pub readonly wishes: Wishes = Wishes(),
  pub readonly repayment: Repayment = :installments,
  carried: List<Adjustment> = [],
  pub readonly next_id: Int = 1,
}
  // allow(slow-guard): A form has a handful of people and events.
  claim @household.as_first_form().has_distinct_ids()
    and @household.as_first_form().has_ids_below(@next_id)
  claim every event in @household.events { event.kind != :aged_out }

pub FormV1 is Json

data HouseholdV1 {
  family: Family = Family(),
  current: Coverage = Coverage {},
  events: List<Event> = [],
  lives_in_area: Bool = true,
  welcomed: List<PersonId> = [],
  earlier: EarlierFormsV1? = none,
}

data EarlierFormsV1 {
  last_change: Date? = none,
  added: List<PersonId> = [],
  stepchildren: List<PersonId> = [],
  births_and_adoptions: List<Event> = [],
}

fn HouseholdV1.as_first_form(self) -> Household {
  Household { family: @family, current: @current, events: @events, lives_in_area: @lives_in_area }
}

pub fn FormV1.upgraded_household(self) -> Household {
  Household { ..@household.as_first_form(), earlier: @earlier_forms() }
}

fn FormV1.earlier_forms(self) -> EarlierForms? {
  home = @household

  // The oldest next forms have no `earlier`. One is known only if it was left a child or an
  // adjustment, and only such a child counts as added.
  if home.earlier is none and home.welcomed.is_empty() and @carried.is_empty() { return none }
  known = home.earlier else EarlierFormsV1 { added: home.welcomed }
  people = home.family.people.map(person => remembered(person, home.welcomed, known))
  EarlierForms {
    last_change: known.last_change,
    people: people.filter(it => not it.is_blank()),
    adjustments: @carried,
  }
}

fn remembered(person: Person, welcomed: [PersonId], known: EarlierFormsV1) -> Remembered {
  arrivals = known.births_and_adoptions.filter(event => event.makes_own(person))
  Remembered {
    id: person.id,
    has_joined: welcomed.has(person.id),
    was_added: known.added.has(person.id),
    is_stepchild: known.stepchildren.has(person.id),
    own_since: arrivals.map(event => event.date).min(),
  }
}
