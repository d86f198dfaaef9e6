// Step 5: the statement.
import ../parts/caution_list { CautionList }
import ../parts/cost_table { CostTable }
import ../parts/frame { Layout, StagePage }
import ../parts/losses { Losses }
import ../parts/person_statement { PersonStatement }
import ../parts/timeline { Timeline }
import ../state

view ReviewScreen() at "/review" in Layout {
  <StagePage stage={:review} hint="Check who has what, and from when.">
    <Losses/>
    <CautionList here={:review}/>
    <section>
      <h2>"Day by day"</h2>
      <Timeline history={state.history}/>
    </section>
    <section>
      <h2>"Before and after, for each person"</h2>
      for person in state.family.people { <PersonStatement person={person}/> }
    </section>
    <section>
      <h2>"What you pay"</h2>
      <CostTable/>
    </section>
  </StagePage>
}
