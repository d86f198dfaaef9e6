// The choices that one event opens for one benefit, and the reasons why the others stay shut.
import icons { Icon }
import ../rules/coverage { Election }
import ../rules/family { Person }
import ../rules/offer { Lock, Offer }
import ../rules/plans { Plan }
import ../rules/wishes { Wish }
import ../state
import ./pickers { Access, BenefitHeading, PersonTile, PlanTile }

fn change_wish(offered: Offer, change: pure fn(edit Wish)) {
  state.change(form => form.change_wish(offered.event.id, offered.benefit, change))
}

fn choose(offered: Offer, plan: Plan?) {
  change_wish(offered, wish => {
    // Going without a plan forgets its people, so that no unseen tick comes back with the next
    // plan.
    if plan is none { wish = Wish {} }
    wish.plan = offered.wish_for(plan)
  })
}

fn set_covered(offered: Offer, person: Person, is_covered: Bool) {
  was_covered = offered.before.covers(person)
  change_wish(offered, wish => {
    family.set_listed(edit wish.added, person.id, is_covered and not was_covered)
    family.set_listed(edit wish.dropped, person.id, was_covered and not is_covered)
  })
}

pub view OfferPicker(offered: Offer, after: Election) {
  // Another event may start on the same day, and the tier has to fit everyone who's covered then.
  live that_day = state.history.on(offered.event.start())
  live charge = @that_day.of(offered.benefit).charge(state.family)

  benefit = offered.benefit

  <section class="offer" data-benefit={benefit}>
    <BenefitHeading benefit={benefit} charge={@charge}/>
    if offered.is_open() {
      <div class="tiles" role="radiogroup" aria-label="{benefit.label} plan">
        for index, plan in benefit.choices() key index {
          <PlanTile
            group="plan-{offered.event.id}-{benefit.name}"
            benefit={benefit}
            plan={plan}
            tier={state.history.tier_if_chosen(offered, plan) else :employee_only}
            is_chosen={after.plan == plan}
            access={access_for(offered.lock(plan))}
            on.choose={choose(offered, plan)}
          />
        }
      </div>
      if offered.before.plan is not none or after.plan is not none {
        <People offered={offered} after={after}/>
      }
    } else {
      <p class="aside"><Icon name={icons.lock}/>"This event opens no {benefit.name} changes."</p>
    }
    if @charge != after.charge(state.family) {
      <p class="aside">
        <Icon name={icons.info}/>"This price includes a change below that starts on the same day."
      </p>
    }
  </section>
}

view People(offered: Offer, after: Election) {
  <div class="tiles" role="group" aria-label="Who has {offered.benefit.name}">
    for person in state.family.people {
      is_free = person.relation != :employee and offered.option(person) is :may_add | :may_drop
      <PersonTile
        person={person}
        benefit={offered.benefit}
        is_covered={after.covers(person)}
        is_locked={not is_free or after.plan is none}
        note={note(offered, after, person)}
        on.toggle={set_covered(offered, person, value)}
      />
    }
  </div>
}

fn access_for(lock: Lock?) -> Access {
  match lock {
    none => :open
    some(:not_opened) => :locked("Not for this event")
    some(:outside_area) => :locked("Outside its area")
  }
}

fn note(offered: Offer, after: Election, person: Person) -> Text {
  (had, has) = (offered.before.covers(person), after.covers(person))
  if had != has {
    return if has { "Being added" } else { "Losing coverage" }
  }

  if after.plan is none { return "Not covered" }
  if person.relation == :employee { return "Holds the plan" }
  match offered.option(person) {
    :may_add => "Can be added"
    :may_drop => "Can be dropped"
    :stays_on => "Stays covered"
    :stays_off | :must_drop => "Not for this event"
    :ineligible(:not_born) => "Not yet born then"
    :ineligible(:not_joined) => "Not yet family"
    :ineligible(:divorced) => "No longer eligible"
    :ineligible(:too_old) => "Over the age limit"
  }
}
