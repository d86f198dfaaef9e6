// A slow, plain version of payroll, written from the handbook's words. It walks the calendar a day
// at a time, and takes its prices from the model of the handbook.
import time { Date }
import ./form { Form }
import ./invented { Invented, days_from }
import ./model { Model }
import ./repayment { Repayment }

// The amounts are in cents.
pub data Earlier { payday: Date, old_amount: Int, right_amount: Int }
pub data Check { payday: Date, is_too_soon: Bool, premium: Int, settlement: Int = 0 }
pub data Pay { working: List<Earlier> = [], balance: Int = 0, checks: List<Check> = [] }

pub fn Check.total(self) -> Int { @premium + @settlement }

// A way of paying that was chosen on this day, after signing.
pub data Chosen { way: Repayment, day: Date }

pub fn pay_for(plain: Model, choices: [Chosen] = []) -> Pay {
  today = plain.given.today
  unchanged = without_events(plain)
  var pay = Pay {}

  // No event reaches back more than 60 days, and its month begins at most 30 days before that.
  var payday = payday_after(days_from(today, -120))
  while payday < days_from(today, 5) {
    (old_amount, right_amount) = (amount_on(unchanged, payday), amount_on(plain, payday))
    if old_amount != right_amount {
      pay.working.push(Earlier { payday, old_amount, right_amount })
    }

    if payday >= today {
      pay.checks.push(Check { payday, is_too_soon: true, premium: old_amount })
    }

    pay.balance += right_amount - old_amount
    payday = payday_after(payday)
  }

  taken = shares(pay.balance, payday, plain.given.form.repayment, choices)
  last_adjusted = taken.last()?.0 else today
  while months_apart(last_adjusted, payday) <= 1 {
    settlement = taken.first_where(it => it.0 == payday)?.1 else 0
    premium = amount_on(plain, payday)
    pay.checks.push(Check { payday, is_too_soon: false, premium, settlement })
    payday = payday_after(payday)
  }

  pay
}

// What each payday takes of a balance, from the `first` until it's settled. Each follows the last
// of the `choices` that was made five or more days before it, or else the way that was signed for.
pub fn shares(
  balance: Int,
  first: Date,
  signed_for: Repayment,
  choices: [Chosen],
) -> List<(Date, Int)> {
  var taken = List<(Date, Int)>(), left = balance, payday = first
  while left != 0 {
    way = choices.last_where(it => payday >= days_from(it.day, 5))?.way else signed_for
    share = if way == :at_once { left } else { min(left, 100_00) }
    taken.push((payday, share))
    left -= share
    payday = payday_after(payday)
  }

  taken
}

// What any payday from today on takes, even one beyond the list.
pub fn total_on(plain: Model, payday: Date) -> Int {
  pay_for(plain).checks.first_where(it => it.payday == payday)?.total()
    else amount_on(plain, payday)
}

fn without_events(plain: Model) -> Model {
  var bare: Form = plain.given.form
  for event in plain.given.form.household.events { bare.remove_event(event.id) }
  Model(Invented { ..plain.given, form: bare })
}

fn months_apart(early: Date, late: Date) -> Int {
  (late.year - early.year) * 12 + late.month - early.month
}

fn payday_after(day: Date) -> Date {
  var next = days_from(day, 1)
  while next.day != 15 and days_from(next, 1).day != 1 { next = days_from(next, 1) }
  next
}

fn amount_on(plain: Model, payday: Date) -> Int {
  var day = Date { ..payday, day: 1 }, sum = 0, count = 0
  while day.month == payday.month {
    sum += plain.total_cents(day)
    count += 1
    day = days_from(day, 1)
  }

  premium = sum / count + if 2 * (sum % count) >= count { 1 } else { 0 }
  premium / 2 + if payday.day == 15 { premium % 2 } else { 0 }
}
