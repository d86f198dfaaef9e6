// The dates of the events that the statement relies on, for the benefits office to check.
import fields
import locale
import extra/data_table
import ../event_wording
import ../rules/events { Event }
import ../state
import ./whole_table { column, every_row }

data Line { id: Int, title: Text, date: Text, deadline: Text, start: Text }
Line is fields.Fields

fn line_for(event: Event) -> Line {
  Line {
    id: event.id,
    title: event_wording.title(event, state.family),
    date: locale.date(event.date),
    deadline: if event.deadline() is some(deadline) { locale.date(deadline) } else { "None" },
    start: locale.date(event.start()),
  }
}

pub view EventTable(listed: [Event]) {
  live columns = [
    column("title", "Life event"), column("date", "Date"), column("deadline", "Deadline"),
    column("start", "Changes start"),
  ]
  live lines = listed.map(it => line_for(it))
  live table = data_table.table(@lines, line => "{line.id}", @columns, every_row(@lines.size))

  <div class="card"><data_table.Table table={@table} label="Events relied on"/></div>
}
