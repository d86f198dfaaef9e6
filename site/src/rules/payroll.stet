// What each paycheck takes, including the balance that builds up before a form reaches payroll.
import time { Date }
import ./earlier_forms { Adjustment }
import ./history { History }
import ./household { Household }
import ./paydays { Month, Payday }
import ./plans { Usd }
import ./premiums
import ./repayment { Terms }

// A payday that comes before the form reaches payroll, and takes the wrong amount.
pub data Correction { payday: Date, old_amount: Usd, right_amount: Usd }

pub data Paycheck {
  payday: Date,
  is_too_soon: Bool,
  premium: Usd,
  // Its part of this form's balance, which is negative for a refund.
  settlement: Usd,
  // The adjustment from an earlier form.
  carried: Usd,
}

pub fn Paycheck.total(self) -> Usd {
  claim result.units == @cents()

  @premium + @settlement + @carried
}

pub spec fn Paycheck.cents(self) -> Int { @premium.units + @settlement.units + @carried.units }

pub type Payroll {
  pub readonly history: History,
  pub readonly terms: Terms,
  // The payday on which the form reaches payroll.
  pub readonly reached: Payday,
  // The earlier paydays whose amounts differ.
  pub readonly working: List<Correction>,
  // A back premium if it's positive, and a refund if it's negative.
  pub readonly balance: Usd,
  // The list ends with next month, or the month after the last adjustment if that's later.
  pub readonly last_month: Month,
}
  claim @last_month > paydays.month_of(@history.as_of)
  claim @terms.settled_by(@balance, 2 * @last_month - @reached) == @balance
  claim every adjustment in @history.household.adjustments() {
    paydays.month_of(adjustment.payday) < @last_month
  }
  claim every payday: Payday {
    (@reached <= payday) == (time.days_between(@history.as_of, paydays.date_of(payday)) >= 5)
  }
  claim @balance.units == shortfall(@history, 2 * first_month(@history), @reached)

// What the paydays from `first` up to `end` should take, less their old amounts, in cents.
pub spec fn shortfall(history: History, first: Payday, end: Payday) -> Int {
  decreases end

  if end <= first { return 0 }
  shortfall(history, first, end - 1)
    + premiums.right_amount(history, end - 1).units
    - premiums.old_amount(history.household, end - 1).units
}

pub fn Payroll.new(history: History, terms: Terms) -> Payroll {
  claim result.history == history and result.terms == terms
  claim result.balance.units
    == result.working.sum(it => it.right_amount.units - it.old_amount.units)

  reached = paydays.reached_from(history.as_of)
  var working = List<Correction>(), balance: Usd = 0
  for payday in 2 * first_month(history)..reached {
    old_amount = premiums.old_amount(history.household, payday)
    right_amount = premiums.right_amount(history, payday)
    if old_amount != right_amount {
      working.push(Correction { payday: paydays.date_of(payday), old_amount, right_amount })
      balance += right_amount - old_amount
    }
  }

  var month = paydays.month_of(history.as_of)
  while terms.settled_by(balance, 2 * month + 2 - reached) != balance { month += 1 }

  for adjustment in history.household.adjustments() {
    month = max(month, paydays.month_of(adjustment.payday))
  }

  Payroll { history, terms, reached, working, balance, last_month: month + 1 }
}

// No entered event changes anything before this month.
pub fn first_month(history: History) -> Month {
  claim result <= paydays.month_of(history.as_of)
  claim every step in history.steps {
    step.event.kind == :aged_out or result <= paydays.month_of(step.event.start())
  }

  at = history.steps.find_where(step => step.event.is_entered())
    else return paydays.month_of(history.as_of)
  paydays.month_of(min(history.steps[at].event.start(), history.as_of))
}

// This goes for any payday, past or future.
pub fn Payroll.paycheck(self, payday: Payday) -> Paycheck {
  claim result.payday == paydays.date_of(payday)
  claim result.is_too_soon == (time.days_between(@history.as_of, result.payday) < 5)

  claim result.premium
    == if result.is_too_soon {
      premiums.old_amount(@history.household, payday)
    } else {
      premiums.right_amount(@history, payday)
    }

  spec earlier = payday - @reached
  spec left = max(0, @balance.units - 100_00 * earlier)
  claim result.settlement.units
    == if result.is_too_soon {
      0
    } else if @balance < 0 {
      if earlier == 0 { @balance.units } else { 0 }
    } else if @terms is :at_once(installments_first) and earlier >= installments_first {
      if earlier == installments_first { left } else { 0 }
    } else {
      min(100_00, left)
    }

  // No paycheck takes over $100 of the back premium, unless the employee chose that.
  claim @terms is :at_once(_) or result.settlement <= 100.00

  is_too_soon = payday < @reached
  premium = if is_too_soon {
    premiums.old_amount(@history.household, payday)
  } else {
    premiums.right_amount(@history, payday)
  }

  settlement = @settled_before(payday + 1) - @settled_before(payday)
  carried = amount_on(@history.household.adjustments(), payday)
  Paycheck { payday: paydays.date_of(payday), is_too_soon, premium, settlement, carried }
}

pub fn amount_on(adjustments: [Adjustment], payday: Payday) -> Usd {
  adjustments.first_where(it => paydays.first_from(it.payday) == payday)?.amount else 0
}

// How much of the balance the paychecks before this one have taken or given back.
pub fn Payroll.settled_before(self, payday: Int) -> Usd {
  @terms.settled_by(@balance, payday - @reached)
}

// The first payday that follows a way of paying that's chosen today.
pub fn Payroll.reached_by_choice(self, today: Date) -> Payday {
  max(@reached, paydays.reached_from(today))
}

// Each paycheck from today on.
pub fn Payroll.listed(self) -> List<Paycheck> {
  spec from = paydays.first_from(@history.as_of)
  claim from + result.size == 2 * @last_month + 2
  claim every at, paycheck in result { paycheck == @paycheck(from + at) }

  first = paydays.first_from(@history.as_of)
  paydays.between(first, 2 * @last_month + 2).map(payday => @paycheck(payday))
}

// What keeps each paycheck's total as it is here, from the day on which the next form is started
// with this household. That day's month counts even if the list has ended.
pub fn Payroll.left_for(self, next: Household, today: Date) -> List<Adjustment> {
  claim @is_kept_by(result, next, today)

  end = 2 * max(@last_month, paydays.month_of(today)) + 2
  var left = List<Adjustment>()
  for payday in paydays.first_from(today)..end {
    invariant every done: Payday {
      amount_on(left, done).units
        == if paydays.first_from(today) <= done < payday {
          @paycheck(done).cents() - premiums.old_amount(next, done).units
        } else {
          0
        }
    }

    amount = @paycheck(payday).total() - premiums.old_amount(next, payday)
    if amount != 0 { put(edit left, payday, amount) }
  }

  left
}

// With the next form's old amounts, these adjustments give the same totals. None comes after that.
pub spec fn Payroll.is_kept_by(self, left: [Adjustment], next: Household, today: Date) -> Bool {
  every payday: Payday {
    if today <= paydays.date_of(payday) {
      amount_on(left, payday).units
        == if payday / 2 <= max(@last_month, paydays.month_of(today)) {
          @paycheck(payday).cents() - premiums.old_amount(next, payday).units
        } else {
          0
        }
    }
  }
}

fn put(edit adjustments: List<Adjustment>, payday: Payday, amount: Usd) {
  proved require every it in adjustments { paydays.first_from(it.payday) < payday }
  claim every it in adjustments { paydays.first_from(it.payday) <= payday }
  claim every other: Payday {
    amount_on(adjustments, other)
      == if other == payday { amount } else { amount_on(old adjustments, other) }
  }

  adjustments.push(Adjustment { payday: paydays.date_of(payday), amount })
}
