// The employer's rules and prices. The numbers come from the same tables that the form uses.
import fields
import extra/data_table
import ../event_wording
import ../parts/frame { Layout }
import ../parts/whole_table { column, every_row }
import ../rules/events { Kind }
import ../rules/offer
import ../rules/paydays { notice_days }
import ../rules/plans { Plan, Tier }
import ../rules/repayment { installment }
import ../wording

data Rule { event: Text, deadline: Text, start: Text, permits: Text }
Rule is fields.Fields

data Rate { name: Text, plan: Plan }
Rate is fields.Fields

fn rule_for(kind: Kind) -> Rule {
  Rule {
    event: event_wording.label(kind),
    deadline: if kind.days is some(days) { "{days} days" } else { "None" },
    start: match kind.start {
      :same_day => "On the day itself"
      :next_month => "On the 1st of the next month"
    },
    permits: event_wording.permits(kind),
  }
}

view HandbookScreen() at "/handbook" in Layout {
  <title>"Handbook · Benefits Change Form"</title>
  <div class="handbook">
    <h1 tabindex="-1" autofocus>"The {plans.employer} handbook"</h1>
    <ul>
      <li>"You can use an event from the day that it happens to the last day of its deadline."</li>
      <li>"You hold each plan, so your family can be on it only while you are."</li>
      <li>
        "If you leave {plans.hmo_area} and don't choose a new plan, the HMO becomes the {offer.fallback_plan.label}."
      </li>
      <li>
        "Lost other coverage opens choices only if it names you, or someone who's eligible on the day that its changes start. A former spouse isn't eligible, and nor is a child who's over the age limit."
      </li>
      <li>
        "An adoption opens choices only if it names someone who's within the age limit on its day."
      </li>
      <li>
        "You never choose a price tier. For each benefit, it follows from who is covered that day."
      </li>
    </ul>
    <h2>"Life events"</h2>
    <Rules/>
    <h2>"What you pay each month"</h2>
    <Rates/>
    <h2>"Your paychecks"</h2>
    <PayrollRules/>
    <h2>"After you sign"</h2>
    <LaterRules/>
    <p><a class="button" href="/family">"Go to your form"</a></p>
  </div>
}

view Rules() {
  live columns = [
    column("event", "Event"), column("deadline", "Deadline"), column("start", "Changes start"),
    column("permits", "What it permits"),
  ]
  live table =
    data_table.table(Kind.all.map(rule_for), rule => rule.event, @columns, every_row(Kind.all.size))

  <div class="card rules"><data_table.Table table={@table} label="Life events"/></div>
}

view Rates() {
  live columns = [column("name", "Plan")].list()
    + Tier.all.map(tier => data_table.column(tier.name, tier.label, numeric: true, has_data: false))
  live rates = Plan.all.map(plan => Rate { name: plan.label, plan })
  live table = data_table.table(@rates, rate => rate.name, @columns, every_row(@rates.size))

  <div class="card rates">
    <data_table.Table table={@table} label="Prices">
      view cell(rate, field) {
        if Tier.from_name(field) is some(tier) {
          {wording.money(rate.plan.monthly_price(tier))}
        } else {
          {rate.name}
        }
      }
    </data_table.Table>
  </div>
}

view PayrollRules() {
  <ul class="payroll">
    <li>
      "A month's premium is the average of its days' monthly totals, rounded once to the nearest cent, with halves going up."
    </li>
    <li>
      "Paydays are the 15th and the month's last day, even on weekends. Each takes half of that month's premium, and the 15th takes any odd cent."
    </li>
    <li>
      "Your form reaches payroll on the first payday at least {notice_days} days after you sign it. A draft shows what would happen if you signed today."
    </li>
    <li>
      "Paydays before that take the old amount, which is what your current coverage costs without the events that you entered. A 26th birthday still counts, since it needs no form."
    </li>
    <li>
      "Your balance is what those paydays should have taken, less their old amounts, over all your events and benefits together."
    </li>
    <li>
      "If you've paid too little, that's a back premium, and you confirm its amount when you sign. From the payday that your form reaches, each paycheck takes {wording.money(installment)} of it, or what's left. You can choose to pay it all on that payday instead."
    </li>
    <li>
      "After you sign, you can still change how you pay a back premium, under the balance on your statement. You keep your signature, your coverage and the amount that you confirmed, even if a deadline has passed, and you can change your mind again. The statement gives the day of the latest change, so print it again for the benefits office."
    </li>
    <li>
      "A change in how you pay reaches only the paydays that are at least {notice_days} days after it, and shares out what's left by then. Earlier paychecks stay as they were. Once those later paydays have none of the back premium, the choice is no longer offered."
    </li>
    <li>
      "If you've paid too much, you get the whole refund on that payday. If it's more than the paycheck would take, you get money back."
    </li>
    <li>
      "You can start your next form before a balance is settled. Each paycheck keeps its total, and any difference from the new form's old amount is marked “From an earlier form”. Those adjustments stay whatever you then enter, even if you cancel every plan. They aren't part of the new form's balance, or of its {wording.money(installment)} limit."
    </li>
  </ul>
}

view LaterRules() {
  <ul class="later">
    <li>
      "Reopening a form removes your signature, and any change whose deadline has passed. You're first told who would go without a benefit that the signed form gives them. The form can't see what payroll has taken, so from the payday that it reaches, signing it again can count the same days twice. If you've handed it in, start your next form instead."
    </li>
    <li>
      "Your next form starts from the coverage that you signed for, so its step 2 lets you change only your address. If your cards differ, start over, which forgets what earlier forms still take from your paychecks."
    </li>
    <li>
      "A change on your next form can't start before the latest change that was carried forward from any earlier form, counting 26th birthdays. The same day is fine. If it has to start earlier, the form can't be signed, so call the benefits office by that event's deadline."
    </li>
    <li>
      "A divorce has to name your stepchildren, and can't name your own children, however many forms ago they joined your family. A stepchild whom you adopt before its changes start is your own. If none of your forms says how a child joined, your word stands."
    </li>
    <li>
      "Your next form can't check against forms that you erased by starting over. Nor can one that you started before this page kept track of earlier changes and stepchildren. If you think that you're paying for the same days twice, call the benefits office."
    </li>
  </ul>
}
