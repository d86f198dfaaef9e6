import ./family { PersonId }
import ./samples { dan, event, family_of, maya, pia, theo }

const hmo_with_maya = Election { plan: :alder_hmo, dependents: [maya.id] }
const everyone: List<PersonId> = [pia.id, maya.id, theo.id]

fn medical(happened: Event, before: Election = hmo_with_maya) -> Offer {
  home = Household { family: family_of([dan, pia, maya, theo]), events: [happened] }
  Offer { household: home, as_of: happened.date, event: happened, benefit: :medical, before }
}

test "a birth adds the baby and the spouse, and drops nobody" {
  offer = medical(event(10, :birth, "2026-12-27", [theo]))
  greedy = Wish { plan: :cancel, added: everyone, dropped: everyone }
  expect offer.grant(greedy) == Election { plan: :alder_hmo, dependents: everyone }
  expect offer.grant(Wish {}) == hmo_with_maya
}

test "a birth lets an uninsured employee enroll, but not with an older child" {
  offer = medical(event(10, :birth, "2026-12-27", [theo]), before: Election {})
  expect offer.grant(Wish { added: everyone }) == Election {}
  expect offer.grant(Wish { plan: :choose(:saver), added: everyone })
    == Election { plan: :saver, dependents: [pia.id, theo.id] }
}

test "a plan of another benefit is never granted" {
  offer = medical(event(10, :marriage, "2027-01-02", [pia]))
  expect offer.grant(Wish { plan: :choose(:dental_plus) }) == hmo_with_maya
}

test "a family that leaves the county can't keep the HMO, and isn't left uninsured" {
  offer = medical(event(10, :moved_out, "2027-01-02", []))
  expect offer.lock(Plan.alder_hmo) == :outside_area
  for plan in [PlanWish.keep, :cancel, :choose(:alder_hmo)] {
    expect offer.grant(Wish { plan }) == Election { ..hmo_with_maya, plan: :open_ppo }
  }

  expect offer.grant(Wish { plan: :choose(:saver) }).plan == :saver
}

test "the HMO opens to a family that moves into the county" {
  on_ppo = Election { plan: :open_ppo }
  expect medical(event(10, :moved_in, "2027-01-02", []), before: on_ppo).lock(Plan.alder_hmo)
    is none
  expect medical(event(10, :moved_out, "2027-01-02", []), before: on_ppo).lock(Plan.alder_hmo)
    == :outside_area
}

test "an adoption opens its choices if just one of those whom it names is within the age limit" {
  greedy = Wish { plan: :choose(:saver), added: everyone }
  alone = Election { plan: :alder_hmo }
  expect medical(event(10, :adoption, "2027-05-01", [maya]), before: alone).grant(greedy) == alone
  expect medical(event(10, :adoption, "2027-05-01", [maya, theo]), before: alone).grant(greedy)
    == Election { plan: :saver, dependents: [pia.id, theo.id] }
}

test "a child who is too old by the start can't be added" {
  offer = medical(event(10, :lost_other, "2027-04-02", [maya]), before: Election { plan: :saver })
  expect offer.option(maya) == :ineligible(:too_old)
}
