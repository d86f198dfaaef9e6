// The two ways to pay a back premium.
import locale
import time { Date }
import ../rules/paydays
import ../rules/payroll { Payroll }
import ../rules/repayment { Repayment, installment }
import ../wording

fn label_for(repayment: Repayment) -> Text {
  match repayment {
    :installments => "{wording.money(installment)} a paycheck"
    :at_once => "All at once"
  }
}

pub view RepaymentPicker(chosen: Repayment, paid: Payroll, today: Date, on.choose: Repayment) {
  first = paid.reached_by_choice(today)
  what = if first == paid.reached { "it" } else { "what's left" }
  payday = locale.date(paydays.date_of(first))

  <fieldset>
    <legend>"How to pay {what}, " <span class="whole">"starting {payday}"</span></legend>
    for repayment in Repayment.all {
      <label>
        <input
          type="radio"
          name="repayment"
          checked={repayment == chosen}
          on.change={on.choose(repayment)}
        />
        {label_for(repayment)}
      </label>
    }
  </fieldset>
}
