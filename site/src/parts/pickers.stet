// The controls for choosing a plan and its people, both now and under an event.
import icons { Icon }
import ../rules/coverage { Charge }
import ../rules/family { Person }
import ../rules/plans { Benefit, Plan, Tier }
import ../wording

table benefit_icon(benefit: Benefit) -> icons.Drawing {
  :medical => icons.stethoscope
  :dental  => icons.smile
  :vision  => icons.glasses
}

pub view BenefitEmblem(benefit: Benefit) {
  <span class="emblem" data-benefit={benefit}><Icon name={benefit_icon(benefit)}/></span>
}

pub view BenefitHeading(benefit: Benefit, charge: Charge?) {
  <header class="entry">
    <BenefitEmblem benefit={benefit}/>
    <div>
      <h3>{benefit.label}</h3>
      <p class="tier">{charge?.tier.label else "Not enrolled"}</p>
    </div>
    <span class="price"><b>{wording.money(charge?.price else 0)}</b>" a month"</span>
  </header>
}

// Only an open tile can be chosen. A fixed one keeps its price, and a locked one shows the reason
// in its place.
pub type Access = open | fixed | locked(reason: Text)

pub view PlanTile(
  group: HtmlName,
  benefit: Benefit,
  plan: Plan?,
  tier: Tier,
  is_chosen: Bool,
  access: Access,
  on.choose,
) {
  label: Text = plan?.label else "No {benefit.name} plan"
  is_locked = access != :open

  <label class="tile" class.locked={is_locked}>
    <input
      type="radio"
      name={group}
      aria-label={label}
      checked={is_chosen}
      disabled={is_locked}
      on.change={on.choose()}
    />
    <b>{label}</b>
    <small>{plan?.summary else "Nobody is covered"}</small>
    if access is :locked(reason) {
      <span class="cost"><Icon name={icons.lock}/>{reason}</span>
    } else {
      <span class="cost">{wording.money(plan?.monthly_price(tier) else 0)}</span>
    }
  </label>
}

pub view PersonTile(
  person: Person,
  benefit: Benefit,
  is_covered: Bool,
  is_locked: Bool,
  note: Str,
  on.toggle: Bool,
) {
  <label class="tile person" class.locked={is_locked}>
    <input
      type="checkbox"
      aria-label="{benefit.label} for {person.name}"
      checked={is_covered}
      disabled={is_locked}
      on.change={on.toggle(checked)}
    />
    <b>{person.name}</b>
    <small>{note}</small>
  </label>
}
