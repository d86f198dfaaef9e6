import random
import ./invented { days_from, invent }
import ./model { Model }
import ./payroll_model { pay_for }
import ./samples { day }

// The days run over two years' ends and a leap day.
fn payrolls_from(seed: Int, count: Int) -> List<(Payroll, Model)> {
  var rng = random.new(seed), all = List<(Payroll, Model)>()
  for _ in 0..count {
    var given = invent(edit rng, days_from(day("2026-01-01"), rng.below(900)))
    if rng.chance(0.3) { given.form.set_repayment(:at_once) }
    history = History(given.form.household, given.form.wishes, given.today)
    all.push((Payroll(history, given.form.repayment.terms()), Model(given)))
  }

  all
}

test "the balance and the paychecks agree with a plain model of payroll" (seed: u32) {
  set_time_limit(120s)
  for (paid, plain) in payrolls_from(seed, 10) {
    expected = pay_for(plain)
    expect paid.balance.units == expected.balance
    expect paid.working.map(it => (it.payday, it.old_amount.units, it.right_amount.units))
      == expected.working.map(it => (it.payday, it.old_amount, it.right_amount))
    expect paid.listed().map(it => (it.payday, it.is_too_soon, it.premium.units, it.total().units))
      == expected.checks.map(it => (it.payday, it.is_too_soon, it.premium, it.total()))
  }
}

test "the invented forms reach refunds, long back premiums and paydays that are too soon" {
  all = payrolls_from(1, 2000).map(pair => pair.0)
  expect all.count(paid => paid.balance < 0) >= 5
  expect all.count(paid => paid.balance > 300.00) >= 5
  expect all.count(paid => paid.balance != 0 and paid.listed()[0].is_too_soon) >= 5
}
