// The paychecks, set beside the premiums that they pay for, and beside the next form's.
import time { Date }
import ./continuity { is_quiet, is_uneventful_until }
import ./coverage
import ./filing { Filing }
import ./history { History }
import ./paydays { Month, Payday }
import ./payroll { Paycheck, Payroll, first_month, shortfall }
import ./plans { Benefit }
import ./premiums
import ./statement { Statement }

// Apart from an earlier form's adjustments, all the paychecks up to the end of the list add up to
// their months' premiums.
pub proof fn paychecks_add_up(paid: Payroll) {
  require is_begun(paid.history)

  spec last = paid.last_month
  claim taken_through(paid, last) == premiums_through(paid.history, last)

  balance_misses_nothing(paid)
  adds_up_so_far(paid, last)
}

// The balance is what every earlier payday should have taken, less its old amount, however far
// back.
pub proof fn balance_misses_nothing(paid: Payroll) {
  require is_begun(paid.history)
  claim paid.balance.units == shortfall(paid.history, 0, paid.reached)

  quiet_start_adds_nothing(paid.history, 2 * first_month(paid.history), paid.reached)
}

// Starting the next form changes no paycheck that's still to come, unless an event on the new form
// has changed something by the end of that paycheck's month.
pub proof fn next_form_keeps_every_paycheck(
  filed: Filing,
  started_on: Date,
  seen_on: Date,
  signed: Payroll,
  next: Payroll,
  listed: Statement,
  payday: Payday,
) {
  require filed.next(started_on) succeeds and started_on <= paydays.date_of(payday)
  require signed == filed.payroll(started_on) and next == filed.next(started_on).payroll(seen_on)
  require listed == Statement(next.history)
  require is_uneventful_until(next.history, paydays.last_day(payday / 2))
  require not filed.form.household.family.people.is_empty()
  claim next.paycheck(payday).cents() == signed.paycheck(payday).cents()

  month = payday / 2
  prove next.history.household.family.people.has(signed.history.household.family.people[0])
  continuity.unlisted_steps_are_quiet(next.history, listed)
  quiet_paycheck_takes_the_old_amount(next, payday)

  home = next.history.household
  prove next.paycheck(payday).cents()
    == premiums.old_amount(home, payday).units + payroll.amount_on(home.adjustments(), payday).units

  // Past the adjustments, both forms take just the premium, for a month of the same prices.
  if month > max(signed.last_month, paydays.month_of(started_on)) {
    next_form_keeps_the_premium(filed, started_on, seen_on, month)
    quiet_month_costs_the_old_amount(next.history, month)
    only_premiums_after_the_list(signed, payday)
  }
}

// Whichever way it's paid, a form has the same balance and reaches payroll on the same day. A
// paycheck differs only in its part of the back premium.
pub proof fn only_the_settlement_follows_the_way(one: Payroll, other: Payroll, payday: Payday) {
  require one.history == other.history

  spec (was, now) = (one.paycheck(payday), other.paycheck(payday))
  claim one.reached == other.reached and one.balance == other.balance
  claim now == Paycheck { ..was, settlement: now.settlement }
}

// What the paychecks take by the end of this month, apart from an earlier form's adjustments.
spec fn taken_through(paid: Payroll, month: Month) -> Int {
  decreases month

  earlier = if month == 0 { 0 } else { taken_through(paid, month - 1) }
  earlier + own_cents(paid.paycheck(2 * month)) + own_cents(paid.paycheck(2 * month + 1))
}

spec fn own_cents(paycheck: Paycheck) -> Int { paycheck.cents() - paycheck.carried.units }

spec fn premiums_through(history: History, month: Month) -> Int {
  decreases month

  earlier = if month == 0 { 0 } else { premiums_through(history, month - 1) }
  earlier + premiums.for_month(history, month).units
}

// At each month's end, the paychecks are short by just the part of the balance that's unsettled.
proof fn adds_up_so_far(paid: Payroll, month: Month) {
  claim taken_through(paid, month)
    == premiums_through(paid.history, month)
      - shortfall(paid.history, 0, min(2 * month + 2, paid.reached))
      + paid.settled_before(2 * month + 2).units
  decreases month

  if month > 0 { adds_up_so_far(paid, month - 1) }
  prove premiums.right_amount(paid.history, 2 * month).units
      + premiums.right_amount(paid.history, 2 * month + 1).units
    == premiums.for_month(paid.history, month).units
}

// The form has its employee, and no entered birthday. Every form that has a review meets this.
spec fn is_begun(history: History) -> Bool {
  not history.household.family.people.is_empty()
    and every event in history.household.events { event.kind != :aged_out }
}

spec fn is_quiet_until(history: History, day: Date) -> Bool {
  every step in history.steps { step.event.start() > day or is_quiet(history, step) }
}

// Until an entered event changes something, each day costs the old amount for its month.
proof fn quiet_day_costs_the_old_amount(history: History, day: Date) {
  require is_begun(history) and is_quiet_until(history, day)
  claim premiums.total_on(history, day)
    == premiums.old_for_month(history.household, paydays.month_of(day))

  home = history.household
  prove every at in 0..history.steps_by(day) { is_quiet(history, history.steps[at]) }
  first = paydays.first_day(paydays.month_of(day))
  young = home.family.without(person => person.is_too_old(first))
  prove every benefit: Benefit {
    history.on(day).of(benefit).charge(home.family)?.price
      == home.current.of(benefit).charge(young)?.price
  } by {
    prove every person in home.family.people {
      history.on(day).of(benefit).plan_for(person)
        == if young.people.has(person) { home.current.of(benefit).plan_for(person) } else { none }
    } by {
      continuity.only_age_tells(history, person, benefit, 0, day)
    }

    coverage.same_people_cost_the_same(
      history.on(day).of(benefit),
      home.family,
      home.current.of(benefit),
      young,
    )
  }
}

proof fn quiet_month_costs_the_old_amount(history: History, month: Month) {
  require is_begun(history) and is_quiet_until(history, paydays.last_day(month))
  claim premiums.for_month(history, month) == premiums.old_for_month(history.household, month)

  prove every day in paydays.days_of(month) {
    premiums.total_on(history, day) == premiums.old_for_month(history.household, month)
  } by {
    quiet_day_costs_the_old_amount(history, day)
  }
}

// The paydays before the first entered event's month add nothing to a shortfall.
proof fn quiet_start_adds_nothing(history: History, first: Payday, end: Payday) {
  require is_begun(history) and first <= 2 * first_month(history)
  claim shortfall(history, 0, end) == shortfall(history, first, end)
  decreases end

  if end > 0 {
    quiet_start_adds_nothing(history, first, end - 1)
    if end <= first { quiet_month_costs_the_old_amount(history, (end - 1) / 2) }
  }
}

proof fn quiet_paydays_add_nothing(history: History, first: Payday, end: Payday, day: Date) {
  require is_begun(history) and is_quiet_until(history, day)
  require end == 0 or paydays.last_day((end - 1) / 2) <= day
  claim shortfall(history, first, end) == 0
  decreases end

  if end > first {
    quiet_paydays_add_nothing(history, first, end - 1, day)
    quiet_month_costs_the_old_amount(history, (end - 1) / 2)
  }
}

// Nobody is charged or refunded a cent before one of their own events changes something.
pub proof fn quiet_paycheck_takes_the_old_amount(paid: Payroll, payday: Payday) {
  require is_begun(paid.history)
  require is_quiet_until(paid.history, paydays.last_day(payday / 2))
  claim paid.paycheck(payday).premium == premiums.old_amount(paid.history.household, payday)
  claim paid.paycheck(payday).settlement == 0

  if payday >= paid.reached {
    quiet_month_costs_the_old_amount(paid.history, payday / 2)
    first = 2 * first_month(paid.history)
    quiet_paydays_add_nothing(paid.history, first, paid.reached, paydays.last_day(payday / 2))
  }
}

proof fn only_premiums_after_the_list(paid: Payroll, payday: Payday) {
  require payday / 2 > paid.last_month
  claim paid.paycheck(payday).cents() == premiums.right_amount(paid.history, payday).units
}

proof fn next_form_keeps_the_premium(filed: Filing, started_on: Date, seen_on: Date, month: Month) {
  require filed.next(started_on) succeeds and paydays.month_of(started_on) < month
  require is_uneventful_until(filed.next(started_on).history(seen_on), paydays.last_day(month))
  require not filed.form.household.family.people.is_empty()

  spec (signed, next) = (filed.history(started_on), filed.next(started_on).history(seen_on))
  claim premiums.for_month(next, month) == premiums.for_month(signed, month)

  prove every day in paydays.days_of(month) {
    premiums.total_on(next, day) == premiums.total_on(signed, day)
  } by {
    prove started_on <= day <= paydays.last_day(month)
    prove is_uneventful_until(next, day)
    continuity.next_form_keeps_every_price(filed, started_on, seen_on, :medical, day)
    continuity.next_form_keeps_every_price(filed, started_on, seen_on, :dental, day)
    continuity.next_form_keeps_every_price(filed, started_on, seen_on, :vision, day)
  }
}
