// What the made-up employer offers, and what it charges.
import ./family { Person }

pub const employer = "Larkspur Instruments"

// The only place where the HMO has doctors.
pub const hmo_area = "Alder County"

pub type Usd = Decimal(2)

pub table Benefit | label: Str {
  medical         | "Medical"
  dental          | "Dental"
  vision          | "Vision"
}

pub table Plan | benefit: Benefit | label: Str     | summary: Str {
  alder_hmo    | :medical         | "Alder HMO"    | "No deductible, Alder County doctors"
  open_ppo     | :medical         | "Open PPO"     | "$750 deductible, any doctor"
  saver        | :medical         | "Saver HDHP"   | "$3,300 deductible, any doctor"
  dental_basic | :dental          | "Dental Basic" | "Cleanings and fillings"
  dental_plus  | :dental          | "Dental Plus"  | "Adds crowns and braces"
  clear_sight  | :vision          | "ClearSight"   | "An exam and glasses each year"
}

// The benefit's plans, and then none for going without.
pub fn Benefit.choices(self) -> List<Plan?> {
  Plan.all.filter(plan => plan.benefit == self).map(plan => some(plan)) + [none]
}

pub table Tier  | label: Str {
  employee_only | "Employee only"
  with_spouse   | "Employee + spouse"
  with_children | "Employee + children"
  family        | "Family"
}

// What each tier's name promises about the people who are covered.
pub spec fn Tier.matches(self, people: [Person]) -> Bool {
  has_spouse = any person in people { person.relation == :spouse }
  has_child = any person in people { person.relation == :child }
  match self {
    :employee_only => not has_spouse and not has_child
    :with_spouse => has_spouse and not has_child
    :with_children => has_child and not has_spouse
    :family => has_spouse and has_child
  }
}

pub fn tier_for(people: [Person]) -> Tier {
  claim result.matches(people)

  has_child = people.any(person => person.relation == :child)
  if people.any(person => person.relation == :spouse) {
    if has_child { :family } else { :with_spouse }
  } else {
    if has_child { :with_children } else { :employee_only }
  }
}

// What the employee pays each month, for each tier in order.
table monthly_prices(plan: Plan) -> [Usd; 4] {
  :alder_hmo    => [96.00, 228.00, 187.00, 334.00]
  :open_ppo     => [148.00, 342.00, 281.00, 497.00]
  :saver        => [44.00, 126.00, 98.00, 189.00]
  :dental_basic => [9.50, 21.00, 24.50, 37.00]
  :dental_plus  => [19.00, 41.50, 48.00, 72.50]
  :clear_sight  => [5.25, 10.50, 11.75, 17.00]
}

pub fn Plan.monthly_price(self, tier: Tier) -> Usd {
  // The bound only shows that a month's sums can't overflow.
  claim 0 <= result <= 10_000.00

  monthly_prices(self)[Int(tier)]
}

// Taking someone off a plan never raises its price.
pub proof fn fewer_people_never_cost_more(plan: Plan, fewer: [Person], more: [Person]) {
  require every person in fewer { more.has(person) }
  claim plan.monthly_price(tier_for(fewer)) <= plan.monthly_price(tier_for(more))
}
