import ./coverage { Election }
import ./samples { dan, day, event, family_of, maya, pia, theo }
import ./wishes { Wish }

const on_file = Election { plan: :alder_hmo, dependents: [pia.id, maya.id] }

fn history_on(today: Str, happened: List<Event>, asked: [(Int, Wish)]) -> History {
  var wanted = Wishes()
  for (id, wish) in asked { wanted.set(id, :medical, wish) }
  family = family_of([dan, pia, maya, theo])
  History(
    Household { family, current: Coverage { medical: on_file }, events: happened },
    wanted,
    day(today),
  )
}

test "a baby is covered from birth, and an older child ages out unasked" {
  birth = event(10, :birth, "2026-12-27", [theo])
  history = history_on("2027-01-08", [birth], [(10, Wish { added: [theo.id] })])
  expect history.on(day("2026-12-26")).medical == on_file
  expect history.on(day("2026-12-27")).medical.dependents == [pia.id, maya.id, theo.id]
  expect history.on(day("2027-04-30")).medical.covers(maya)
  expect history.on(day("2027-05-01")).medical.dependents == [pia.id, theo.id]
}

test "a wish lapses the day after its deadline" {
  birth = event(10, :birth, "2026-12-27", [theo])
  for (today, is_covered) in [("2027-02-25", true), ("2027-02-26", false)] {
    history = history_on(today, [birth], [(10, Wish { added: [theo.id] })])
    expect history.on(day("2027-03-01")).medical.covers(theo) == is_covered
  }
}

test "each event builds on those that start before it, whichever was entered first" {
  history = history_on(
    "2027-01-08",
    [event(10, :moved_out, "2026-12-20", []), event(11, :birth, "2026-12-27", [theo])],
    [(10, Wish { plan: :choose(:saver) }), (11, Wish { added: [theo.id] })],
  )

  expect history.on(day("2026-12-31")).medical.plan_for(theo) == :alder_hmo
  expect history.on(day("2027-01-01")).medical.plan_for(theo) == :saver
}

test "a former spouse leaves, and another event can't bring them back" {
  history = history_on(
    "2027-01-08",
    [event(10, :divorce, "2026-12-20", [pia]), event(11, :lost_other, "2027-01-03", [pia])],
    [(11, Wish { added: [pia.id] })],
  )

  expect history.on(day("2026-12-31")).medical.covers(pia)
  expect not history.on(day("2027-01-01")).medical.covers(pia)
  expect not history.on(day("2027-02-01")).medical.covers(pia)
}

test "a family that moves out and back in one month gets the HMO again only by the second move" {
  moves = [event(10, :moved_out, "2027-01-02", []), event(11, :moved_in, "2027-01-05", [])]
  for (asked_under, plan) in [(10, plans.Plan.open_ppo), (11, plans.Plan.alder_hmo)] {
    history = history_on("2027-01-08", moves, [(asked_under, Wish { plan: :choose(:alder_hmo) })])
    expect history.on(day("2027-02-01")).medical.plan == plan
  }
}

test "a stepchild who left with a divorce comes back by being adopted" {
  history = history_on(
    "2027-01-08",
    [event(10, :divorce, "2026-12-20", [pia, maya]), event(11, :adoption, "2027-01-05", [maya])],
    [(11, Wish { added: [pia.id, maya.id] })],
  )

  expect history.on(day("2027-01-04")).medical.dependents == []
  expect history.on(day("2027-01-05")).medical.dependents == [maya.id]
}
