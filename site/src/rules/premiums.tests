import ./coverage { Coverage, Election }
import ./samples { dan, day, event, family_of, maya }
import ./family { Person }
import ./wishes { Wish, Wishes }

fn paydays_from(first: Str, end: Str) -> List<Payday> {
  paydays.between(paydays.first_from(day(first)), paydays.first_from(day(end)))
}

test "a month is prorated and rounded once, halves up, and the 15th takes the odd cent" {
  theo = Person { id: 4, name: "Theo", relation: :child, born: day("2027-02-22") }
  birth = event(10, :birth, "2027-02-22", [theo])
  current = Coverage {
    medical: Election { plan: :alder_hmo },
    vision: Election { plan: :clear_sight },
  }

  home = Household { family: family_of([dan, theo]), current, events: [birth] }
  var wanted = Wishes()
  wanted.set(birth.id, :medical, Wish { added: [theo.id] })
  wanted.set(birth.id, :vision, Wish { added: [theo.id] })
  history = History(home, wanted, day("2027-03-01"))

  // February's average is $125.625.
  expect for_month(history, paydays.month_of(theo.born)) == 125.63
  listed = paydays_from("2027-01-31", "2027-04-01")
  expect listed.map(payday => right_amount(history, payday)) == [50.62, 62.82, 62.81, 99.38, 99.37]
  expect listed.map(payday => old_amount(home, payday)) == [50.62, 50.63, 50.62, 50.63, 50.62]
}

test "the old amount falls after the month of a 26th birthday" {
  current = Coverage { medical: Election { plan: :alder_hmo, dependents: [maya.id] } }
  home = Household { family: family_of([dan, maya]), current }
  expect paydays_from("2027-04-01", "2027-06-01").map(payday => old_amount(home, payday))
    == [93.50, 93.50, 48.00, 48.00]
}
