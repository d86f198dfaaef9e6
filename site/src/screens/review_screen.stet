// Step 5: the statement.
import locale
import ../parts/caution_list { CautionList }
import ../parts/cost_table { CostTable }
import ../parts/event_table { EventTable }
import ../parts/frame { Layout, StagePage }
import ../parts/losses { Losses }
import ../parts/paychecks { Paychecks }
import ../parts/person_statement { PersonStatement }
import ../parts/signature { Signature }
import ../parts/timeline { Timeline }
import ../state

fn summary() -> Text {
  count = state.statement.changes_by(state.history.horizon()).size.with_noun("change", "changes")
  if state.signed_on is some(day) { return "{count}, signed on {locale.date(day)}." }
  "{count}, as of {locale.date(state.today)}. Check who has what and from when, then sign at the end."
}

view ReviewScreen() at "/review" in Layout {
  live causes = state.statement.events_by(state.history.horizon())

  <StagePage stage={:review} hint={summary()}>
    <Losses/>
    <CautionList here={:review}/>
    <section>
      <h2>"Day by day"</h2>
      <Timeline history={state.history} is_signed={state.signed_on is not none}/>
    </section>
    <section>
      <h2>"Before and after, for each person"</h2>
      for person in state.family.people { <PersonStatement person={person}/> }
    </section>
    if not @causes.is_empty() {
      <section>
        <h2>"The life events behind these changes"</h2>
        <EventTable listed={@causes}/>
      </section>
    }
    <section>
      <h2>"What you pay"</h2>
      <CostTable/>
    </section>
    <section>
      <h2>"Your paychecks"</h2>
      <Paychecks/>
    </section>
    <section>
      <h2>"Signature"</h2>
      <Signature/>
    </section>
  </StagePage>
}
