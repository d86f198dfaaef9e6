// What a month's coverage costs, and each payday's half of that.
import time { Date }
import ./history { History }
import ./household { Household }
import ./paydays { Month, Payday, days_of }
import ./plans { Usd }

pub fn total_on(history: History, day: Date) -> Usd {
  claim never panics
  claim 0 <= result <= 30_000.00

  history.on(day).monthly_total(history.household.family)
}

// The average of the month's days' monthly totals, to the nearest cent, with halves going up.
pub fn for_month(history: History, month: Month) -> Usd {
  spec cents = days_of(month).sum(day => total_on(history, day).units)
  spec count = days_of(month).size
  claim never panics
  claim 2 * cents - count < 2 * count * result.units <= 2 * cents + count

  days = days_of(month)
  days.sum(day => total_on(history, day)).div(days.size, :half_up)
}

// What the current coverage costs with no entered event. A child ages out between two months, so
// the days of one month all cost the same.
pub fn old_for_month(home: Household, month: Month) -> Usd {
  claim never panics

  first = paydays.first_day(month)
  home.current.monthly_total(home.family.without(person => person.is_too_old(first)))
}

// The 15th takes any odd cent.
pub fn half(premium: Usd, payday: Payday) -> Usd {
  claim never panics
  claim if premium >= 0 {
    result.units == premium.units / 2 + if payday % 2 == 0 { premium.units % 2 } else { 0 }
  }

  premium.div(2, if payday % 2 == 0 { :ceiling } else { :floor })
}

// What a payday should take, once the form's changes are made.
pub fn right_amount(history: History, payday: Payday) -> Usd {
  claim never panics

  half(for_month(history, payday / 2), payday)
}

// What a payday takes if the form hasn't reached payroll.
pub fn old_amount(home: Household, payday: Payday) -> Usd {
  claim never panics

  half(old_for_month(home, payday / 2), payday)
}
