import ./samples { dan, day, event, family_of, maya, pia, theo }

// By this day, every event below has happened.
const afterward = day("2027-05-01")

fn home(happened: List<Event>) -> Household {
  Household { family: family_of([dan, pia, maya, theo]), events: happened }
}

test "nobody can be added before they're born, or once they've aged out" {
  expect home([]).why_ineligible(theo, day("2026-12-26"), afterward) == :not_born
  expect home([]).why_ineligible(theo, day("2026-12-27"), afterward) is none
  expect home([]).why_ineligible(maya, day("2027-04-30"), afterward) is none
  expect home([]).why_ineligible(maya, day("2027-05-01"), afterward) == :too_old
}

test "a spouse can be added from the wedding until the divorce" {
  brief =
    home([event(10, :marriage, "2027-01-02", [pia]), event(11, :divorce, "2027-03-05", [pia])])
  expect brief.why_ineligible(pia, day("2027-01-01"), afterward) == :not_joined
  expect brief.why_ineligible(pia, day("2027-01-02"), afterward) is none
  expect brief.why_ineligible(pia, day("2027-03-04"), afterward) is none
  expect brief.why_ineligible(pia, day("2027-03-05"), afterward) == :divorced
  expect brief.why_ineligible(maya, day("2027-01-01"), afterward) is none
}

test "the last move across the county line says whether the HMO can be chosen" {
  (left, came) = (event(10, :moved_out, "2027-01-02", []), event(11, :moved_in, "2027-01-05", []))
  expect home([]).stays_in_area(day("2027-01-01"), afterward)
  expect not Household { lives_in_area: false }.stays_in_area(day("2027-01-01"), afterward)
  expect not home([left]).stays_in_area(day("2027-01-01"), afterward)
  expect not home([came]).stays_in_area(day("2027-01-04"), afterward)
  expect home([came, left]).stays_in_area(day("2027-01-05"), afterward)
}

test "open events come in the order that they start, with each child's birthday among them" {
  busy = home([
    event(10, :marriage, "2026-12-20", [pia]),
    event(11, :birth, "2026-12-27", [theo]),
    event(12, :moved_out, "2026-12-08", []),
    event(13, :lost_other, "2027-01-09", [pia]),
  ])

  expect busy.open_events(day("2027-01-08")).map(it => it.id) == [11, 10, maya.id, theo.id]
}

test "a child ages out before any other change on that day" {
  moved = home([event(10, :moved_out, "2027-04-02", [])])
  expect moved.open_events(day("2027-04-08")).map(it => it.id) == [maya.id, 10, theo.id]
}

test "a stepchild who's adopted later has been family since the wedding" {
  blended = home([
    event(10, :marriage, "2027-01-02", [pia, theo]),
    event(11, :adoption, "2027-02-20", [theo]),
  ])
  expect blended.why_ineligible(theo, day("2027-02-01"), afterward) is none
}
