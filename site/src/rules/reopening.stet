// What reopening a signed form would cost, which the employee is told first.
import time { Date }
import ./family { Person }
import ./filing { Filing }
import ./history { History }
import ./paydays
import ./plans { Benefit }

// The signed form gives this person these benefits on some day when the draft wouldn't.
pub data Forfeit { person: Person, benefits: List<Benefit> }

pub data Risks { forfeits: List<Forfeit>, has_reached_payroll: Bool }

pub fn risks(filed: Filing, today: Date) -> Risks {
  draft = History(filed.form.household, filed.form.wishes, today)
  Risks {
    forfeits: forfeits(filed.history(today), draft),
    has_reached_payroll: paydays.date_of(filed.payroll(today).reached) <= today,
  }
}

fn forfeits(signed: History, draft: History) -> List<Forfeit> {
  proved require signed.household == draft.household

  spec people = signed.household.family.people
  claim every person in people {
    every benefit: Benefit {
      every day: Date {
        if goes_without(signed, draft, person, benefit, day) {
          any forfeit in result { forfeit.person == person and forfeit.benefits.has(benefit) }
        }
      }
    }
  }

  claim every forfeit in result {
    people.has(forfeit.person)
      and not forfeit.benefits.is_empty()
      and every benefit in forfeit.benefits {
        any day: Date { goes_without(signed, draft, forfeit.person, benefit, day) }
      }
  }

  all = signed.household.family.people.map(person => forfeit_of(signed, draft, person))
  all.filter(forfeit => not forfeit.benefits.is_empty())
}

fn forfeit_of(signed: History, draft: History, person: Person) -> Forfeit {
  claim result.person == person
  claim every benefit: Benefit {
    every day: Date {
      if signed.household == draft.household and goes_without(signed, draft, person, benefit, day) {
        result.benefits.has(benefit)
      }
    }
  }

  claim every benefit in result.benefits {
    any day: Date { goes_without(signed, draft, person, benefit, day) }
  }

  days = turning_days(signed, draft)
  benefits = Benefit.all.filter(benefit => {
    days.any(day => goes_without(signed, draft, person, benefit, day))
  })

  Forfeit { person, benefits }
}

// On any other day, each of the two has what it had on one of these, or the coverage on file.
fn turning_days(one: History, other: History) -> List<Date> {
  claim every day: Date {
    (one.steps_by(day) == 0 and other.steps_by(day) == 0) or any turn in result {
      one.steps_by(turn) == one.steps_by(day) and other.steps_by(turn) == other.steps_by(day)
    }
  }

  (one.steps + other.steps).map(step => step.event.start())
}

fn goes_without(
  signed: History,
  draft: History,
  person: Person,
  benefit: Benefit,
  day: Date,
) -> Bool {
  signed.on(day).of(benefit).covers(person) and not draft.on(day).of(benefit).covers(person)
}
