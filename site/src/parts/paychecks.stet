// The balance with its working, and what each paycheck takes from today on.
import fields
import locale
import extra/data_table { Column }
import ../rules/paydays
import ../rules/payroll { Correction, Paycheck, Payroll }
import ../rules/plans { Usd }
import ../rules/repayment { installment }
import ../state
import ../wording
import ./repayment_picker { RepaymentPicker }
import ./whole_table { column, every_row }

fn amount_column(field: Str, label: Str, has_data: Bool = true) -> Column {
  data_table.column(field, label, sortable: false, numeric: true, has_data: has_data)
}

fn how_it_is_settled(paid: Payroll, is_signed: Bool) -> Text {
  subject = if is_signed { "This form" } else { "If it's signed today, this form" }
  arrival = "{subject} reaches payroll on {locale.date(paydays.date_of(paid.reached))}."
  if paid.balance == 0 { return arrival }
  if paid.balance < 0 { return "{arrival} That paycheck gives you the whole refund." }
  gradually = "From then on, each paycheck takes {wording.money(installment)} of the back premium"
  match paid.terms {
    :installments => "{arrival} {gradually}, or what's left."
    :at_once(0) => "{arrival} That paycheck takes the whole back premium, as you chose."
    :at_once(installments_first) => {
      last = locale.date(paydays.date_of(paid.reached + installments_first))
      "{arrival} {gradually}, until the one on {last} takes all that's left, as you chose."
    }
  }
}

pub view Paychecks() {
  <div class="card stack balance">
    <div>
      <h3>{wording.balance(state.payroll.balance)}</h3>
      <p>{how_it_is_settled(state.payroll, state.signed_on is not none)}</p>
    </div>
    if state.can_change_repayment {
      <div class="screen-only">
        <RepaymentPicker
          chosen={state.form.repayment}
          paid={state.payroll}
          today={state.today}
          on.choose={state.change_repayment(value)}
        />
      </div>
    }
    if state.repayment_changed_on is some(day) {
      <div class="changed" role="status">
        <p><b>"Way of paying changed on {locale.date(day)}"</b></p>
        <p class="screen-only">"Print this form again, and give it to the benefits office."</p>
      </div>
    }
    if not state.payroll.working.is_empty() { <Working corrections={state.payroll.working}/> }
  </div>
  <Schedule listed={state.payroll.listed()}/>
}

data Earlier { payday: Text, old_amount: Text, right_amount: Text, difference: Text }
Earlier is fields.Fields

view Working(corrections: [Correction]) {
  live columns = [
    column("payday", "Earlier payday"),
    amount_column("old_amount", "Old amount"),
    amount_column("right_amount", "Right amount"),
    amount_column("difference", "Difference"),
  ]
  live lines = corrections.map(it => Earlier {
    payday: locale.date(it.payday),
    old_amount: wording.money(it.old_amount),
    right_amount: wording.money(it.right_amount),
    difference: wording.difference(it.right_amount - it.old_amount),
  })

  live table = data_table.table(@lines, line => line.payday, @columns, every_row(@lines.size))

  <data_table.Table table={@table} label="How the balance is worked out"/>
}

data Line { payday: Text, premium: Text, total: Text, paycheck: Paycheck }
Line is fields.Fields

fn line_for(paycheck: Paycheck) -> Line {
  total = paycheck.total()
  Line {
    payday: locale.date(paycheck.payday),
    premium: wording.money(paycheck.premium),
    total: if total < 0 { "{wording.money(-total)} back" } else { wording.money(total) },
    paycheck,
  }
}

view Schedule(listed: [Paycheck]) {
  live columns = [
    column("payday", "Payday"),
    amount_column("premium", "Premium"),
    amount_column("adjustments", "Adjustments", has_data: false),
    amount_column("total", "Total"),
  ]
  live lines = listed.map(it => line_for(it))
  live table = data_table.table(@lines, line => line.payday, @columns, every_row(@lines.size))

  <div class="card stack schedule">
    <h3>"Each payday from {locale.date(state.history.as_of)} on"</h3>
    <data_table.Table table={@table} label="Your paychecks">
      view cell(line, field) {
        match field {
          "payday" => <span>
            {line.payday}
            if line.paycheck.is_too_soon {
              " " <small class="muted">"Too soon for this form"</small>
            }
          </span>
          "adjustments" => <Adjustments paycheck={line.paycheck}/>
          "total" => <b>{line.total}</b>
          else => "{line.premium}"
        }
      }
    </data_table.Table>
  </div>
}

view Adjustments(paycheck: Paycheck) {
  (settlement, carried) = (paycheck.settlement, paycheck.carried)

  <div>
    if settlement > 0 { <Adjustment amount={settlement} label="Back premium"/> }
    if settlement < 0 { <Adjustment amount={settlement} label="Refund"/> }
    if carried != 0 {
      <Adjustment amount={carried} label="From an earlier form"/>
    }
    if settlement == 0 and carried == 0 { <span class="muted">"None"</span> }
  </div>
}

view Adjustment(amount: Usd, label: Str) {
  <div>{wording.difference(amount)} " " <small class="muted">{label}</small></div>
}
