import ./samples { dan, day, maya, pia, theo }

// The people get the same ids as the samples have.
fn family_form() -> Form {
  var form = Form()
  for person in [dan, pia, maya, theo] {
    expect form.save_person(none, person.name, person.relation, person.born) == person.id
  }

  form
}

test "everyone needs a name of their own" {
  var form = family_form()
  expect form.save_person(none, "  ", :child, theo.born) fails :mistake(:no_name)
  expect form.save_person(none, " MAYA ", :child, theo.born) fails :mistake(:same_name("MAYA"))
  expect form == family_form()
}

test "names that differ only in what can't be seen are the same name" {
  var form = family_form()
  _ = form.save_person(none, "Ivy Ray", :child, theo.born)
  for name in ["Ivy  Ray", "Ivy\u{a0}Ray", "Ivy \u{200b} Ray", "I\u{ad}vy Ray\u{202c}"] {
    expect form.save_person(none, name, :child, theo.born) fails :mistake(:same_name(_))
  }

  expect form.save_person(none, "\u{3164}", :child, theo.born) fails :mistake(:no_name)
  expect form.save_person(none, "IvyRay", :child, theo.born) succeeds
}

test "a birth is always on the child's date of birth" {
  var form = family_form()
  _ = form.save_event(none, :birth, day("2027-01-05"), [theo.id])
  expect form.household.events[0].date == theo.born
  _ = form.save_person(theo, "Theo", :child, day("2026-12-29"))
  expect form.household.events[0].date == day("2026-12-29")
}

test "an event has to name people that it could have happened to" {
  var form = family_form()
  date = day("2026-12-20")
  expect form.save_event(none, :lost_other, date, []) fails :mistake(:names_nobody)
  expect form.save_event(none, :marriage, date, [maya.id]) fails :mistake(:names_wrong_people)
  expect form.save_event(none, :adoption, date, [pia.id]) fails :mistake(:names_wrong_people)
  expect form.save_event(none, :aged_out, date, [maya.id]) fails :mistake(:names_wrong_people)
  expect form.save_event(none, :adoption, date, [theo.id]) fails :mistake(:before_birth("Theo"))
}

test "a wedding can't be entered again to get a new deadline" {
  var form = family_form()
  _ = form.save_event(none, :marriage, day("2026-10-03"), [pia.id])
  expect form.save_event(none, :marriage, day("2027-01-03"), [pia.id]) fails :mistake(:repeated)
  expect form.save_event(none, :divorce, day("2026-10-01"), [pia.id]) fails :mistake(
    :divorce_before_marriage
  )
}

test "a family can move twice, but not in the same way on the same day" {
  var form = family_form()
  _ = form.save_event(none, :moved_out, day("2026-10-03"), [])
  _ = form.save_event(none, :moved_out, day("2027-01-03"), [])
  expect form.save_event(none, :moved_out, day("2027-01-03"), []) fails :mistake(:repeated)
}

test "someone can be removed only if no plan covers them and no event names them" {
  var form = family_form()
  form.set_current_plan(:vision, Plan.clear_sight)
  form.set_currently_covered(:vision, maya.id, true)
  birth = form.save_event(none, :birth, theo.born, [theo.id])
  expect form.remove_person(maya.id) fails :still_covered("Maya")
  expect form.remove_person(theo.id) fails :still_named("Theo")
  form.remove_event(birth)
  form.remove_person(theo.id)
  expect form.household.family.people == [dan, pia, maya]
}

test "a correction to something that has gone is refused" {
  var form = family_form()
  _ = form.save_event(none, :moved_in, day("2027-01-03"), [])
  moved = form.household.events[0]
  form.clear()
  _ = form.save_person(none, "Ann", :employee, dan.born)
  expect form.save_person(dan, "Daniel", :employee, dan.born) fails :outdated
  expect form.save_event(moved, :moved_in, day("2027-01-04"), []) fails :outdated
}

test "a saved form is refused if its ids clash, or if a birthday has been entered in it" {
  var form = family_form()
  _ = form.save_event(none, :gained_other, day("2027-01-03"), [pia.id])
  _ = form.save_event(none, :moved_in, day("2027-01-03"), [])
  saved = json.encode(form)
  expect json.try_decode<Form>(saved) == form
  (sound, damaged) = each(
    (`"id":6`, `"id":5`),
    (`"id":6`, `"id":3`),
    (`"next_id":7`, `"next_id":6`),
    ("gained_other", "aged_out"),
  )
  expect json.try_decode<Form>(saved.replace(sound, damaged)) is none
}
