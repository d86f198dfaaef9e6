import ./samples { dan, day, event, maya, pia, theo }

test "an event is open from its date to its deadline, including both" {
  wedding = event(10, :marriage, "2026-12-19", [pia])
  expect wedding.status(day("2026-12-18")) == :upcoming
  expect wedding.status(day("2026-12-19")) == :open
  expect wedding.status(day("2027-01-18")) == :open
  expect wedding.status(day("2027-01-19")) == :closed
}

test "a birth has 60 days, and counts from the day itself" {
  birth = event(10, :birth, "2026-12-27", [theo])
  expect birth.deadline() == day("2027-02-25")
  expect birth.start() == day("2026-12-27")
}

test "other changes wait for the next month, even after an event on the first" {
  expect event(10, :marriage, "2026-12-31", [pia]).start() == day("2027-01-01")
  expect event(10, :moved_out, "2027-01-01", []).start() == day("2027-02-01")
  expect aging_out(maya).start() == day("2027-05-01")
}

fn names(test_person: fn(Person) -> Bool) -> Text {
  [dan, pia, maya, theo].filter(test_person).map(person => person.name).join(" ")
}

// Lists who can be added, who can be dropped, who must be, and which benefits can switch plans.
fn opened(kind: Kind, named: [Person]) -> List<Text> {
  happened = event(10, kind, "2027-01-02", named)
  [
    names(person => happened.may_add(person)),
    names(person => happened.may_drop(person)),
    names(person => happened.must_drop(person)),
    Benefit.all.filter(it => happened.may_switch(it)).map(it => it.name).join(" "),
  ]
}

test "each kind of event opens what the handbook says" {
  expect opened(:birth, [theo]) == ["Dan Pia Theo", "", "", "medical"]
  expect opened(:adoption, [theo]) == ["Dan Pia Theo", "", "", "medical"]
  expect opened(:marriage, [pia, theo]) == ["Dan Pia Theo", "Dan Maya", "", "medical dental vision"]
  expect opened(:divorce, [pia, theo]) == ["Dan Maya", "", "Pia Theo", ""]
  expect opened(:moved_out, []) == ["", "", "", "medical"]
  expect opened(:moved_in, []) == ["", "", "", "medical"]
  expect opened(:moved_nearby, []) == ["", "", "", ""]
  expect opened(:lost_other, [maya]) == ["Dan Maya", "", "", "medical"]
  expect opened(:gained_other, [dan, pia]) == ["", "Dan Pia", "", ""]
  expect opened(:aged_out, [maya]) == ["", "", "Maya", ""]
}
