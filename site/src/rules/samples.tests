// The family that the rules' tests share.
import time { Date }
import ./events { Event, Kind }
import ./family { Family, Person }
import ./filing { Consent, Filing }
import ./statement { Statement }

pub fn day(text: Str) -> Date { Date.parse(text) else panic("that isn't a date") }

pub const dan = Person { id: 1, name: "Dan", relation: :employee, born: day("1979-05-14") }
pub const pia = Person { id: 2, name: "Pia", relation: :spouse, born: day("1986-09-02") }
pub const maya = Person { id: 3, name: "Maya", relation: :child, born: day("2001-04-17") }
pub const theo = Person { id: 4, name: "Theo", relation: :child, born: day("2026-12-27") }

pub fn family_of(people: [Person]) -> Family {
  var all = Family()
  for person in people { expect all.put(person) }
  all
}

pub fn event(id: Int, kind: Kind, date: Str, named: [Person]) -> Event {
  Event { id, kind, date: day(date), named: named.map(person => person.id) }
}

// Dan reads the form on this day, ticks everything and types his name.
pub fn full_consent(filed: Filing, today: Date) -> Consent {
  (shown, paid) = (Statement(filed.history(today)), filed.payroll(today))
  Consent {
    shown,
    paychecks: paid.listed(),
    acknowledged: shown.losses,
    agreed_to_owe: if paid.balance > 0 { paid.balance } else { none },
    typed_name: "Dan",
  }
}
