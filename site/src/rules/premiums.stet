// What a month's coverage costs, and each payday's half of that.
import time { Date }
import ./history { History }
import ./household { Household }
import ./paydays { Month, Payday }
import ./plans { Usd }

pub fn total_on(history: History, day: Date) -> Usd {
  history.on(day).monthly_total(history.household.family)
}

// The average of the month's days' monthly totals, to the nearest cent, with halves going up.
pub fn for_month(history: History, month: Month) -> Usd {
  days = paydays.first_day(month).through(paydays.last_day(month))
  days.sum(day => total_on(history, day)).div(days.size, :half_up)
}

// What the current coverage costs with no entered event. A child ages out between two months, so
// the days of one month all cost the same.
pub fn old_for_month(home: Household, month: Month) -> Usd {
  first = paydays.first_day(month)
  home.current.monthly_total(home.family.without(person => person.is_too_old(first)))
}

// The 15th takes any odd cent.
pub fn half(premium: Usd, payday: Payday) -> Usd {
  premium.div(2, if payday % 2 == 0 { :ceiling } else { :floor })
}

// What a payday should take, once the form's changes are made.
pub fn right_amount(history: History, payday: Payday) -> Usd {
  half(for_month(history, payday / 2), payday)
}

// What a payday takes if the form hasn't reached payroll.
pub fn old_amount(home: Household, payday: Payday) -> Usd {
  half(old_for_month(home, payday / 2), payday)
}
