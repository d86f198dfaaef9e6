// What each paycheck takes, including the balance that builds up before a form reaches payroll.
import time { Date }
import ./history { History }
import ./household { Household }
import ./paydays { Month, Payday }
import ./plans { Usd }
import ./premiums

pub const installment: Usd = 100.00

// The two ways to pay a back premium.
pub type Repayment = installments | at_once

// What an earlier form adds to one paycheck, or takes off it.
pub data Adjustment { payday: Date, amount: Usd }

// A payday that comes before the form reaches payroll, and takes the wrong amount.
pub data Correction { payday: Date, old_amount: Usd, right_amount: Usd }

pub data Paycheck {
  payday: Date,
  is_too_soon: Bool,
  premium: Usd,
  // Its part of this form's balance, which is negative for a refund.
  settlement: Usd,
  // The adjustment from an earlier form.
  carried: Usd,
}

pub fn Paycheck.total(self) -> Usd { @premium + @settlement + @carried }

pub type Payroll {
  pub readonly history: History,
  pub readonly repayment: Repayment,
  pub readonly carried: List<Adjustment>,
  // The payday on which the form reaches payroll.
  pub readonly reached: Payday,
  // The earlier paydays whose amounts differ.
  pub readonly working: List<Correction>,
  // A back premium if it's positive, and a refund if it's negative.
  pub readonly balance: Usd,
}

pub fn Payroll.new(history: History, repayment: Repayment, carried: [Adjustment]) -> Payroll {
  reached = paydays.reached_from(history.today)
  var working = List<Correction>(), balance: Usd = 0
  for payday in 2 * first_month(history)..reached {
    old_amount = premiums.old_amount(history.household, payday)
    right_amount = premiums.right_amount(history, payday)
    if old_amount != right_amount {
      working.push(Correction { payday: paydays.date_of(payday), old_amount, right_amount })
      balance += right_amount - old_amount
    }
  }

  Payroll { history, repayment, carried, reached, working, balance }
}

// No entered event changes anything before this month.
fn first_month(history: History) -> Month {
  at = history.steps.find_where(step => step.event.kind != :aged_out)
    else return paydays.month_of(history.today)
  paydays.month_of(min(history.steps[at].event.start(), history.today))
}

// This goes for any payday, past or future.
pub fn Payroll.paycheck(self, payday: Payday) -> Paycheck {
  is_too_soon = payday < @reached
  premium = if is_too_soon {
    premiums.old_amount(@history.household, payday)
  } else {
    premiums.right_amount(@history, payday)
  }

  settlement = @settled_before(payday + 1) - @settled_before(payday)
  carried = amount_on(@carried, payday)
  Paycheck { payday: paydays.date_of(payday), is_too_soon, premium, settlement, carried }
}

fn amount_on(adjustments: [Adjustment], payday: Payday) -> Usd {
  adjustments.first_where(it => it.payday == paydays.date_of(payday))?.amount else 0
}

// How much of the balance the paychecks before this one have taken or given back.
fn Payroll.settled_before(self, payday: Int) -> Usd {
  if payday <= @reached { return 0 }
  if @balance < 0 or @repayment == :at_once { return @balance }
  min(@balance, installment * (payday - @reached))
}

// The list ends with next month, or the month after the last adjustment if that's later.
fn Payroll.last_month(self) -> Month {
  var month = paydays.month_of(@history.today)
  while @settled_before(2 * month + 2) != @balance { month += 1 }
  for adjustment in @carried { month = max(month, paydays.month_of(adjustment.payday)) }
  month + 1
}

// Each paycheck from today on.
pub fn Payroll.listed(self) -> List<Paycheck> {
  first = paydays.first_from(@history.today)
  paydays.between(first, 2 * @last_month() + 2).map(payday => @paycheck(payday))
}

// What keeps each paycheck's total as it is here, from the day on which the next form is started
// with this household. That day's month counts even if the list has ended.
pub fn Payroll.left_for(self, next: Household, today: Date) -> List<Adjustment> {
  end = 2 * max(@last_month(), paydays.month_of(today)) + 2
  var left = List<Adjustment>()
  for payday in paydays.first_from(today)..end {
    amount = @paycheck(payday).total() - premiums.old_amount(next, payday)
    if amount != 0 {
      left.push(Adjustment { payday: paydays.date_of(payday), amount })
    }
  }

  left
}
