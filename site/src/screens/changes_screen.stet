// Step 4: the choices that each event opens, beside what they'll cost.
import locale
import ../event_wording
import ../parts/caution_list { CautionList }
import ../parts/event_heading { EventHeading }
import ../parts/frame { Layout, StagePage }
import ../parts/offer_picker { OfferPicker }
import ../parts/repayment_picker { RepaymentPicker }
import ../rules/history { Step }
import ../rules/paydays
import ../rules/plans { Benefit }
import ../state
import ../wording

// A birthday gets a card only if it's near, and ends someone's coverage.
fn is_shown(step: Step) -> Bool {
  if step.event.is_entered() { return true }
  step.event.start() <= state.history.horizon()
    and state.statement.losses.any(loss => loss.event == step.event)
}

view ChangesScreen() at "/changes" in Layout {
  <StagePage
    stage={:changes}
    hint="Each event opens only some choices. They're in the order that they start, and each builds on the one before."
  >
    <div class="workspace">
      <div class="stack">
        if not state.history.steps.any(step => step.event.is_entered()) {
          <div class="card empty">
            <p>"You have no open life event, so there's nothing to choose."</p>
            <a class="button" href="/events">"Add a life event"</a>
          </div>
        }
        for step in state.history.steps.filter(it => is_shown(it)) key step.event.id {
          <EventCard step={step}/>
        }
        // These come last, so that the controls don't move as a caution comes and goes.
        <CautionList here={:changes}/>
      </div>
      <aside class="stack money">
        <Costs/>
        <Balance/>
      </aside>
    </div>
  </StagePage>
}

view EventCard(step: Step) {
  <article class="card stack" data-kind={step.event.kind}>
    <EventHeading event={step.event}/>
    if state.household.is_moot(step.event, state.today) {
      <p>"This {event_wording.why_moot(step.event, state.household, state.today)}"</p>
    } else {
      <p>
        {event_wording.permits(step.event.kind)}
        if step.event.kind is not :aged_out | :moved_nearby {
          " " <b class="whole">"Changes start on {locale.date(step.event.start())}."</b>
        }
      </p>
      for benefit in Benefit.all if step.event.kind is not :aged_out | :moved_nearby {
        <OfferPicker offered={state.history.offer(step, benefit)} after={step.after.of(benefit)}/>
      }
    }
    for loss in state.statement.losses.filter(it => it.event == step.event) key loss.person.id {
      <p class="alert warning loss">"{loss.person.name} {wording.loss(loss, state.history)}."</p>
    }
  </article>
}

view Costs() {
  live periods = state.statement.periods_by(state.history.horizon())
  live totals = @periods.map(period => period.coverage.monthly_total(state.family))

  <div class="card costs">
    <h2>"What you pay each month"</h2>
    <ol>
      for index, period in @periods key index {
        <li>
          <small>{wording.period(period)}</small>
          <b>{wording.money(@totals[index])}</b>
          if index > 0 {
            <span class="badge">{wording.difference(@totals[index] - @totals[index - 1])}</span>
          }
        </li>
      }
    </ol>
  </div>
}

view Balance() {
  payday = locale.date(paydays.date_of(state.payroll.reached))

  <div class="card stack balance">
    <h2>{wording.balance(state.payroll.balance)}</h2>
    if state.payroll.balance > 0 {
      <RepaymentPicker
        chosen={state.form.repayment}
        paid={state.payroll}
        today={state.today}
        on.choose={state.change(form => form.set_repayment(value))}
      />
    } else if state.payroll.balance < 0 {
      <p>"If you sign today, you'll get it on {payday}."</p>
    }
  </div>
}
