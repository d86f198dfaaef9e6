// The employee and the people who could be on their insurance.
import json { Json }
import time { Date }
import unicode
import ./calendar { EnteredDate }

pub const age_limit = 26

pub type PersonId = Int

pub fn set_listed(edit ids: List<PersonId>, id: PersonId, is_listed: Bool) {
  ids.retain(other => other != id)
  if is_listed { ids.push(id) }
}

pub table Relation | label: Str {
  employee         | "Employee"
  spouse           | "Spouse"
  child            | "Child"
}

pub data Person { key id: PersonId, name: Text, relation: Relation, born: EnteredDate }

// Names are compared as they read on the page, which shows no extra spaces or invisible marks.
pub fn name_key(name: Str) -> Text {
  visible = unicode.split_where(name, unicode.is_default_ignorable).join("")
  unicode.name_key(unicode.words(visible).join(" "))
}

pub fn Person.limit_birthday(self) -> Date { calendar.years_after(@born, age_limit) }

// A child can be covered to the end of the month of their 26th birthday.
pub fn Person.is_too_old(self, day: Date) -> Bool {
  claim result
    == (@relation == :child and day.year * 12 + day.month > (@born.year + 26) * 12 + @born.month)

  @relation == :child and day >= calendar.first_of_next_month(@limit_birthday())
}

pub type Family { pub readonly people: List<Person> = [] }
  // The employee comes first, and there's only one.
  claim every i in 0..@people.size { (@people[i].relation == :employee) == (i == 0) }
  // allow(slow-guard): A family is a handful of people.
  claim every i in 0..@people.size {
    every j in 0..i { @people[i].id != @people[j].id }
  }

pub Family is Json

pub fn Family.new() -> Family { Family {} }

pub fn Family.find(self, id: PersonId) -> Person? { @people.first_where(person => person.id == id) }

pub fn Family.dependents(self) -> List<Person> {
  @people.filter(person => person.relation != :employee)
}

pub fn Family.has_room_for(self, relation: Relation) -> Bool {
  match relation {
    :employee => @people.is_empty()
    :spouse => not @people.is_empty() and @people.all(person => person.relation != :spouse)
    :child => not @people.is_empty()
  }
}

// Adds a person, or corrects the one who has that id. Returns false if there's no room for them, or
// if the correction would change how they're related.
pub fn Family.put(edit self, person: Person) -> Bool {
  claim if result { @people.has(person) } else { identical(self, old self) }
  claim every other in old @people { other.id == person.id or @people.has(other) }

  if @people.find_where(other => other.id == person.id) is some(at) {
    if @people[at].relation != person.relation { return false }
    @people[at] = person
  } else {
    if not @has_room_for(person.relation) { return false }
    @people.push(person)
  }

  true
}

// The employee can't be removed.
pub fn Family.remove(edit self, id: PersonId) {
  if @people.find_where(person => person.id == id) is some(at) and at > 0 { _ = @people.remove(at) }
}

// The employee always stays.
pub fn Family.without(self, leaves: pure fn(Person) -> Bool) -> Family {
  Family { people: @people.filter(person => person.relation == :employee or not leaves(person)) }
}
