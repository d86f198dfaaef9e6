// One employee's forms, each started from the one before, and set beside what they all add up to.
import random { Rng }
import time { Date }
import ./carry
import ./conflicts { Conflict }
import ./events { Event }
import ./filing { Filing }
import ./history { History }
import ./household { Household }
import ./invented { days_from, go_on, invent }
import ./paydays
import ./payroll { Payroll }
import ./plans { Benefit }
import ./samples { day, full_consent }
import ./statement { Statement }
import ./wishes { Wishes }

// A form as it was signed. It has the last word on the paychecks from the day that it
// was `started`, and on the coverage from then or from its first change under an entered event.
data Handed { filed: Filing, started: Date, covers_from: Date, paid: Payroll }

const long_ago = day("2026-01-01")

fn is_signed(edit filed: Filing, today: Date) -> Bool {
  filed.sign(full_consent(filed, today), today) catch _ { return false }
  true
}

fn handed_in(filed: Filing, started: Date) -> Handed {
  paid = filed.payroll(started)
  entered = Statement(paid.history).changes.filter(change => change.event.kind != :aged_out)
  Handed {
    filed,
    started,
    covers_from: min(started, entered.first()?.event.start() else started),
    paid,
  }
}

// There are up to four. Whatever the rules let him sign, he does.
fn series_from(seed: Int) -> List<Handed> {
  var rng = random.new(seed), today = days_from(day("2027-01-01"), rng.below(365)), filed = Filing()
  while not is_signed(edit filed, today) { filed.update(invent(edit rng, today).form) }
  var series: List<Handed> = [handed_in(filed, long_ago)]
  for _ in 0..3 {
    first_day = carry.next_form_opens_on(filed.history(today)) else today
    started = days_from(max(today, first_day), rng.below(20))
    today = days_from(started, rng.below(10))
    filed = filled_in(edit rng, filed.next(started), today) else break
    series.push(handed_in(filed, started))
  }

  series
}

fn filled_in(edit rng: Rng, draft: Filing, today: Date) -> Filing? {
  for _ in 0..10 {
    var filed = copy draft, edited = copy draft.form
    go_on(edit rng, edit edited, today)
    filed.update(edited)
    if is_signed(edit filed, today) { return filed }
  }

  none
}

fn in_force(series: [Handed], on: Date) -> History {
  (series.last_where(it => it.covers_from <= on) else panic("that's too long ago")).paid.history
}

test "the paychecks of a series of forms pay for each day's coverage once" (seed: u32) {
  set_time_limit(120s)
  series = series_from(seed)
  first = paydays.month_of(series[0].paid.history.as_of) - 3
  var taken = 0, due = 0.0, split_months = 0
  for month in first..=(series.map(it => it.paid.last_month).max() else first) {
    for payday in 2 * month..2 * month + 2 {
      form = series.last_where(it => it.started <= paydays.date_of(payday)) else continue
      taken += form.paid.paycheck(payday).total().units
    }

    days = paydays.days_of(month)
    cents = days.sum(on => {
      history = in_force(series, on)
      history.on(on).monthly_total(history.household.family).units
    })

    due += F64(cents) / F64(days.size)
    split_months += series.count(it => prorates(it.paid.history, month))
  }

  // Each form rounds the months that it prorates, by half a cent at most.
  expect (F64(taken) - due).abs() <= F64(split_months) / 2.0 + 0.001
}

fn prorates(history: History, month: Int) -> Bool {
  Statement(history).changes.any(change => {
    change.event.start().day != 1 and paydays.month_of(change.event.start()) == month
  })
}

test "a form names everyone who goes without what the forms before it gave them" (seed: u32) {
  set_time_limit(120s)
  series = series_from(seed)
  for at in 1..series.size {
    (from, now) = (series[at].covers_from, series[at].paid.history)
    losses = Statement(now).losses
    for on in from.through(days_from(now.as_of, 31)) {
      was = in_force(series[..at], on)
      for person in was.household.family.people {
        for benefit in Benefit.all {
          if was.on(on).of(benefit).covers(person) and not now.on(on).of(benefit).covers(person) {
            expect losses.any(loss => {
              loss.person == person and loss.benefits.has(benefit) and loss.event.start() <= on
            })
          }
        }
      }
    }
  }
}

fn wrong_child(home: Household, today: Date) -> Conflict? {
  found = try conflicts.first(History(home, Wishes(), today))
  if found is :own_child_divorced(_) | :stepchild_kept(_) { found } else { none }
}

// The events of these forms that had happened when they were signed.
fn past_events(series: [Handed]) -> List<Event> {
  series.flat_map(it => {
    it.paid.history.household.events.filter(event => event.date <= it.paid.history.as_of)
  })
}

test "a divorce takes the same children after a series of forms as it would on one" (seed: u32) {
  set_time_limit(120s)
  var rng = random.new(seed)
  series = series_from(seed)
  for at, last in series {
    today = days_from(last.paid.history.as_of, 32)
    next = last.filed.next(today).form.household
    gone = past_events(series[..=at])
    if (gone + next.events).any(event => event.kind == :divorce) { return }

    // This may be as early as the last form's changes, and so come before an adoption on it.
    for date in [next.earlier?.last_change else today, today] {
      var named = List<Int>()
      for person in next.family.dependents() {
        if person.relation == :spouse or rng.chance(0.3) { named.push(person.id) }
      }

      events = next.events + [Event { id: 1000, kind: :divorce, date, named }]
      on_one_form = Household { family: next.family, events: gone + events }
      expect wrong_child(Household { ..next, events }, today) == wrong_child(on_one_form, today)
    }
  }
}

test "the series reach a fourth form, and changes from before a form was started" {
  set_time_limit(120s)
  var all = List<List<Handed>>()
  for seed in 0..60 { all.push(series_from(seed)) }
  expect all.count(series => series.size == 4) >= 10
  expect all.count(series => series[1..].any(it => it.covers_from < it.started)) >= 10
}
