// One person's dated before-and-after statement.
import avatar { Avatar }
import fields
import locale
import extra/data_table
import ../event_wording
import ../rules/family { Person }
import ../rules/plans { Benefit, Plan }
import ../rules/statement { Change }
import ../state
import ./whole_table { column, every_row }

table Effect | tone: Literal {
  unchanged  | "muted"
  gained     | "badge success"
  switched   | "badge primary"
  lost       | "badge danger"
}

data Line {
  id: Text,
  benefit: Text,
  before: Text,
  after: Text,
  effect: Effect,
  from: Text = "",
  reason: Text = "",
}

Line is fields.Fields

fn plan_name(plan: Plan?) -> Text { plan?.label else "Not covered" }

fn changed_line(change: Change) -> Line {
  Line {
    id: "{change.benefit.name}-{change.event.id}",
    benefit: change.benefit.label,
    before: plan_name(change.before),
    after: plan_name(change.after)
      + if state.statement.is_replaced(change) { " (replaced that day)" } else { "" },
    effect: if change.before is none {
      :gained
    } else if change.after is none {
      :lost
    } else {
      :switched
    },
    from: locale.date(change.event.start()),
    reason: event_wording.title(change.event, state.family),
  }
}

fn lines_for(person: Person, benefit: Benefit) -> List<Line> {
  changes = state.statement.changes_for(person, benefit, state.history.horizon())
  if not changes.is_empty() { return changes.map(change => changed_line(change)) }
  before = plan_name(state.household.current.of(benefit).plan_for(person))
  [
    Line {
      id: benefit.name,
      benefit: benefit.label,
      before,
      after: "No change",
      effect: :unchanged,
    },
  ]
}

pub view PersonStatement(person: Person) {
  live columns = [
    column("benefit", "Benefit"),
    column("before", "Before"),
    column("after", "After"),
    column("from", "From"),
    column("reason", "Life event"),
  ]
  live lines = Benefit.all.flat_map(benefit => lines_for(person, benefit))
  live table = data_table.table(@lines, line => line.id, @columns, every_row(@lines.size))

  <article class="card stack statement">
    <header class="entry">
      <Avatar name={person.name}/>
      <div>
        <h3>{person.name}</h3>
        <p>"{person.relation.label} · born {locale.date(person.born)}"</p>
      </div>
    </header>
    <data_table.Table table={@table} label="Statement for {person.name}">
      view cell(line, field) {
        if field == "after" {
          <span class={line.effect.tone}>{line.after}</span>
        } else {
          "{@table.cell_text(line, field)}"
        }
      }
    </data_table.Table>
  </article>
}
