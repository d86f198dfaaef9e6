// Step 2: the coverage that's on file.
import ../parts/frame { Layout, StagePage }
import ../parts/pickers { BenefitHeading, PersonTile, PlanTile }
import ../rules/family { PersonId }
import ../rules/plans { Benefit, Plan }
import ../state
import ../wording

fn set_plan(benefit: Benefit, plan: Plan?) {
  state.change(form => form.set_current_plan(benefit, plan))
}

fn set_covered(benefit: Benefit, id: PersonId, is_covered: Bool) {
  state.change(form => form.set_currently_covered(benefit, id, is_covered))
}

fn hint() -> Text {
  if state.form.is_next() {
    return "These plans and people come from your last form, so they can't be changed here. If your cards differ, start over, which forgets what earlier forms still take from your paychecks."
  }

  "Copy this from your insurance cards, as they stand before any change. Leave out a new baby or a new spouse, whom you'll add in step 4."
}

view CoverageScreen() at "/coverage" in Layout {
  <StagePage stage={:coverage} hint={hint()}>
    for benefit in Benefit.all { <CurrentElection benefit={benefit}/> }
    <div class="row">
      <label>
        <input
          type="checkbox"
          checked={state.household.lives_in_area}
          on.change={state.change(form => form.set_lives_in_area(checked))}
        />
        "My address on file is in {plans.hmo_area}"
      </label>
      <p class="end total">
        "You pay "
        <b>{wording.money(state.household.current.monthly_total(state.family))}</b>
        " a month"
      </p>
    </div>
  </StagePage>
}

view CurrentElection(benefit: Benefit) {
  live election = state.household.current.of(benefit)
  live charge = @election.charge(state.family)

  <section class="card stack" data-benefit={benefit}>
    <BenefitHeading benefit={benefit} charge={@charge}/>
    <div class="tiles" role="radiogroup" aria-label="{benefit.label} plan">
      for index, plan in benefit.choices() key index {
        <PlanTile
          group="plan-{benefit.name}"
          benefit={benefit}
          plan={plan}
          tier={@charge?.tier else :employee_only}
          is_chosen={@election.plan == plan}
          access={if state.form.is_next() { :fixed } else { :open }}
          on.choose={set_plan(benefit, plan)}
        />
      }
    </div>
    if @election.plan is not none {
      <div class="tiles" role="group" aria-label="Who has {benefit.name}">
        for person in state.family.people {
          <PersonTile
            person={person}
            benefit={benefit}
            is_covered={@election.covers(person)}
            is_locked={person.relation == :employee or state.form.is_next()}
            note={
              if person.relation == :employee { "Holds the plan" } else { person.relation.label }
            }
            on.toggle={set_covered(benefit, person.id, value)}
          />
        }
      </div>
    }
  </section>
}
