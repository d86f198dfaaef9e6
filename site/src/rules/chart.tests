// Fills in forms at random, and checks the chart and the price list against the history, day by
// day.
import json
import ./calendar
import ./form { Form }
import ./samples { dan, day, maya, pia, theo }
import ./wishes { PlanWish, Wish }

type DaysAgo = Int where -3 <= it <= 65
type Someone = Int where 1 <= it <= 4

data Entered {
  kind: events.Kind,
  days_ago: DaysAgo,
  named: Someone,
  plan: PlanWish,
  added: List<Someone>,
  dropped: List<Someone>,
}

const today = day("2027-01-20")

fn filled_with(entries: [Entered]) -> Form {
  var filled = Form()
  for plan in [Plan.alder_hmo, :dental_basic] { filled.set_current_plan(plan.benefit, plan) }
  for person in [dan, pia, maya, theo] {
    _ = filled.save_person(none, person.name, person.relation, person.born)
  }

  filled.set_currently_covered(:medical, maya.id, true)
  filled.set_currently_covered(:dental, pia.id, true)
  for entry in entries {
    named: List<Int> = match entry.kind {
      :birth | :adoption => [theo.id]
      :marriage | :divorce => [pia.id]
      :lost_other | :gained_other => [entry.named]
      else => []
    }

    // The form refuses some of these, such as a second wedding.
    id = filled.save_event(
      none,
      entry.kind,
      calendar.days_after(today, -entry.days_ago),
      named,
    ) catch _ {
      continue
    }

    asked = Wish {
      plan: entry.plan,
      added: entry.added.map(it => Int(it)),
      dropped: entry.dropped.map(it => Int(it)),
    }

    for benefit in Benefit.all { filled.change_wish(id, benefit, wish => wish = asked) }
  }

  filled
}

test "the bars and the prices agree with each day's coverage" (entries: [Entered; 4]) {
  set_time_limit(120s)
  filled = filled_with(entries)
  history = History(filled.household, filled.wishes, today)
  (drawn, periods, everyone) = (Chart(history), Statement(history).periods, filled.household.family)
  days = drawn.from.through(calendar.days_after(drawn.until, -1))
  for date in days {
    listed = periods.last_where(period => (period.from else date) <= date)
    span = drawn.spans.first_where(it => it.from <= date < it.until)
    expect listed?.coverage.monthly_total(everyone) == history.on(date).monthly_total(everyone)
    expect span?.coverage.monthly_total(everyone) == history.on(date).monthly_total(everyone)
  }

  for person in everyone.people {
    for benefit in Benefit.all {
      bars = drawn.bars(person, benefit)
      for date in days {
        expect bars.first_where(reason => reason.from <= date < reason.until)?.plan
          == history.on(date).of(benefit).plan_for(person)
      }
    }
  }
}

test "a form reads back as it was saved" (entries: [Entered; 4]) {
  filled = filled_with(entries)
  expect json.decode<Form>(json.encode(filled)) == filled
}

test "a month without coverage shows as a gap between two bars" {
  left = Entered {
    kind: :gained_other,
    days_ago: 25,
    named: 3,
    plan: :keep,
    added: [],
    dropped: [3],
  }

  returned = Entered { ..left, kind: :lost_other, days_ago: 2, added: [3], dropped: [] }
  filled = filled_with([left, returned])
  bars = Chart(History(filled.household, filled.wishes, today)).bars(maya, :medical)
  expect bars.map(reason => "{reason.from} {reason.until}")
    == ["2026-12-01 2027-01-01", "2027-02-01 2027-05-01"]
}
