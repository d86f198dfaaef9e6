// How a back premium is paid. The form has the employee's choice, and a signature has any later
// change to it. Payroll follows the terms that come of the two.
import time { Date }
import ./plans { Usd }

pub const installment: Usd = 100.00

// The two ways that the employee can choose.
pub type Repayment = installments | at_once

// The latest change to a signed form's way of paying.
pub data RepaymentChange {
  day: Date,
  // How many paychecks it came too late for. They all took $100, since after one that takes it all
  // there's nothing to change. This doesn't follow from the day in a change that was saved before
  // the five-day rule, which reached every paycheck.
  paychecks_missed: Size,
}

// With `at_once`, the first few paychecks may still take $100, and the next takes all that's left.
pub type Terms = installments | at_once(installments_first: Size)

pub fn Repayment.terms(self, change: RepaymentChange? = none) -> Terms {
  match self {
    :installments => :installments
    :at_once => :at_once(change?.paychecks_missed else 0)
  }
}

// How much of a balance is settled by this many paychecks, once the form has reached payroll.
pub fn Terms.settled_by(self, balance: Usd, count: Int) -> Usd {
  if count <= 0 { return 0 }
  if balance < 0 or (self is :at_once(first) and count > first) { return balance }
  min(balance, installment * count)
}
