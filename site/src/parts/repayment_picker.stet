// The two ways to pay a back premium.
import locale
import ../rules/paydays
import ../rules/payroll { Payroll, Repayment, installment }
import ../wording

fn label_for(repayment: Repayment) -> Text {
  match repayment {
    :installments => "{wording.money(installment)} a paycheck"
    :at_once => "All at once"
  }
}

pub view RepaymentPicker(paid: Payroll, on.choose: Repayment) {
  payday = locale.date(paydays.date_of(paid.reached))

  <fieldset>
    <legend>"How to pay it, " <span class="whole">"starting {payday}"</span></legend>
    for repayment in Repayment.all {
      <label>
        <input
          type="radio"
          name="repayment"
          checked={paid.repayment == repayment}
          on.change={on.choose(repayment)}
        />
        {label_for(repayment)}
      </label>
    }
  </fieldset>
}
