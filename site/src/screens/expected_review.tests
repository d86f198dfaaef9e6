// What the review should say, worked out from the model without any of the page's own wording.
import time { Date }
import ../rules/events { Event }
import ../rules/family { Person }
import ../rules/invented { days_from }
import ../rules/model { Model, Row }
import ../rules/payroll_model { Pay }
import ../rules/plans { Benefit, Plan }

pub fn date(day: Date) -> Text {
  "{time.month_names[day.month - 1][..3]} {day.day}, {day.year}"
}

fn dollars(cents: Int) -> Text { "${(cents / 100).with_commas()}.{(cents % 100).zero_pad(2)}" }

fn signed(cents: Int) -> Text { "{if cents < 0 { "−" } else { "+" }}{dollars(cents.abs())}" }

pub fn in_a_sentence(words: [Text]) -> Text {
  if words.size <= 2 { return words.join(" and ") }
  "{words[..words.size - 1].join(", ")}, and {words[words.size - 1]}"
}

fn plan_name(plan: Plan?) -> Text {
  match plan else return "Not covered" {
    :alder_hmo => "Alder HMO"
    :open_ppo => "Open PPO"
    :saver => "Saver HDHP"
    :dental_basic => "Dental Basic"
    :dental_plus => "Dental Plus"
    :clear_sight => "ClearSight"
  }
}

fn title(plain: Model, event: Event) -> Text {
  names = in_a_sentence(plain.people.filter(it => event.named.has(it.id)).map(it => it.name))
  match event.kind {
    :aged_out => "{names} turns 26"
    :birth => "Birth of {names}"
    :adoption => "Adoption of {names}"
    :marriage => "Marriage to Pia"
    :divorce => "Divorce from Pia"
    :moved_out => "Move out of Alder County"
    :moved_in => "Move into Alder County"
    :moved_nearby => panic("a move nearby changes nothing")
    :lost_other => "{names} lost other coverage"
    :gained_other => "{names} gained other coverage"
  }
}

pub fn drawn_rows(plain: Model) -> List<Row> {
  plain.rows.filter(row => row.from <= plain.horizon())
}

pub fn summary(plain: Model, is_signed: Bool) -> Text {
  count = drawn_rows(plain).size.with_noun("change", "changes")
  "{count}, {if is_signed { "signed on" } else { "as of" }} {date(plain.given.today)}."
}

// Any benefit that the person still has on the day has to be pointed out.
fn loss(plain: Model, rows: [Row]) -> Text {
  benefits = in_a_sentence(rows.map(row => "{row.benefit.name}"))
  kept = rows
    .filter(row => plain.plan_on(row.person, row.benefit, row.from) is not none)
    .map(row => "{row.benefit.name}")
  remark = if kept.is_empty() {
    ""
  } else {
    ", but another event restores {in_a_sentence(kept)} with no gap"
  }

  "{rows[0].person.name} loses {benefits} coverage after {date(days_from(rows[0].from, -1))}{remark}."
}

fn losses(plain: Model, is_soon: Bool) -> List<List<Row>> {
  plain.losses().filter(rows => (rows[0].from <= plain.horizon()) == is_soon)
}

pub fn losses_soon(plain: Model) -> List<Text> {
  losses(plain, true).map(rows => "{loss(plain, rows)} Life event: {title(plain, rows[0].event)}")
}

pub fn losses_later(plain: Model) -> List<Text> {
  losses(plain, false).map(rows => "Later, at 26, {loss(plain, rows)}")
}

pub fn ticks(plain: Model) -> List<Text> {
  losses(plain, true).map(rows => "I understand that {loss(plain, rows)}")
}

pub fn sign_by(plain: Model) -> Text? {
  plain.rows.filter_map(row => model.deadline(row.event)).min().map(date)
}

pub fn statement(plain: Model, person: Person) -> List<Text> {
  var lines = List<Text>()
  for benefit in Benefit.all {
    rows = drawn_rows(plain).filter(row => row.person == person and row.benefit == benefit)
    if rows.is_empty() {
      lines.push("{benefit.label} | {plan_name(plain.plan_on(person, benefit, none))} | No change")
    }

    for at, row in rows {
      remark = if rows.get(at + 1)?.from == row.from { " (replaced that day)" } else { "" }
      move = "{plan_name(row.before)} | {plan_name(row.after)}{remark}"
      lines.push("{benefit.label} | {move} | {date(row.from)} | {title(plain, row.event)}")
    }
  }

  lines
}

pub fn causes(plain: Model) -> List<Text> {
  var lines = List<Text>()
  for row in drawn_rows(plain) {
    deadline = model.deadline(row.event).map(date) else "None"
    line = "{title(plain, row.event)} | {date(row.event.date)} | {deadline} | {date(row.from)}"
    if not lines.has(line) { lines.push(line) }
  }

  lines
}

pub fn prices(plain: Model) -> List<Text> {
  var lines = List<Text>()
  for from in plain.period_starts() {
    if from is some(day) and day > plain.horizon() { continue }
    when = from.map(day => "From {date(day)}") else "Before"
    cells = Benefit.all.map(benefit => {
      plain.bill(benefit, from).map(bill => "{dollars(bill.cents)} {bill.tier}") else "Not enrolled"
    })

    lines.push("{when} | {cells.join(" | ")} | {dollars(plain.total_cents(from))}")
  }

  lines
}

pub fn balance(pay: Pay) -> Text {
  if pay.balance > 0 { return "You owe a back premium of {dollars(pay.balance)}." }
  if pay.balance < 0 { return "You're due a refund of {dollars(-pay.balance)}." }
  "This form has no balance to pay or refund."
}

pub fn money_ticks(pay: Pay) -> List<Text> {
  if pay.balance <= 0 { return [] }
  ["I understand that I owe a back premium of {dollars(pay.balance)}."]
}

pub fn working(pay: Pay) -> List<Text> {
  pay.working.map(it => {
    amounts = "{dollars(it.old_amount)} | {dollars(it.right_amount)}"
    "{date(it.payday)} | {amounts} | {signed(it.right_amount - it.old_amount)}"
  })
}

pub fn paychecks(pay: Pay) -> List<Text> {
  pay.checks.map(it => {
    mark = if it.is_too_soon { " Too soon for this form" } else { "" }
    var adjustments = List<Text>()
    if it.settlement > 0 { adjustments.push("{signed(it.settlement)} Back premium") }
    if it.settlement < 0 { adjustments.push("{signed(it.settlement)} Refund") }
    if adjustments.is_empty() { adjustments.push("None") }
    total = "{dollars(it.total().abs())}{if it.total() < 0 { " back" } else { "" }}"
    "{date(it.payday)}{mark} | {dollars(it.premium)} | {adjustments.join(" ")} | {total}"
  })
}

pub fn readout(plain: Model, day: Date) -> List<Text> {
  var lines = List<Text>()
  for benefit in Benefit.all {
    if plain.bill(benefit, day) is some(bill) {
      lines += ["{plan_name(bill.plan)} · {dollars(bill.cents)}", bill.tier, bill.names.join(", ")]
    } else {
      lines += ["{benefit.label}", "Not enrolled"]
    }
  }

  lines
}
