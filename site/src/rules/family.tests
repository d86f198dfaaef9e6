import ./samples { dan, day, family_of, maya, pia, theo }

test "a child is covered to the end of the month of their 26th birthday" {
  expect not maya.is_too_old(day("2027-04-30"))
  expect maya.is_too_old(day("2027-05-01"))
  expect not pia.is_too_old(day("2099-01-01"))
}

test "a child who was born on a leap day ages out at the end of February" {
  leapling = Person { ..maya, born: day("2000-02-29") }
  expect leapling.limit_birthday() == day("2026-02-28")
  expect not leapling.is_too_old(day("2026-02-28")) and leapling.is_too_old(day("2026-03-01"))
}

test "a family starts with its one employee, and has one spouse at most" {
  var all = Family()
  expect not all.put(pia)
  expect all.put(dan) and all.put(pia)
  expect not all.put(Person { ..dan, id: 8 })
  expect not all.put(Person { ..pia, id: 9 })
  expect all.people == [dan, pia]
}

test "a correction keeps a person's place and relation" {
  var all = family_of([dan, maya, theo])
  expect all.put(Person { ..maya, name: "Maia" })
  expect not all.put(Person { ..maya, relation: :spouse })
  expect all.people.map(person => person.name) == ["Dan", "Maia", "Theo"]
}

test "anyone but the employee can be removed" {
  var all = family_of([dan, pia, maya])
  all.remove(dan.id)
  all.remove(pia.id)
  expect all.people == [dan, maya]
}
