// Each benefit's tier and price, for each date on which anything changes.
import fields
import extra/data_table
import ../rules/coverage { Coverage }
import ../rules/plans { Benefit }
import ../state
import ../wording
import ./whole_table { column, every_row }

data Line { period: Text, total: Text, coverage: Coverage }
Line is fields.Fields

pub view CostTable() {
  live columns = [column("period", "When")].list()
    + Benefit.all.map(
      benefit => data_table.column(benefit.name, benefit.label, cell_class: "wrap", has_data: false)
    )
    + [data_table.column("total", "Each month", sortable: false, numeric: true)]
  live lines = state.statement.periods_by(state.history.horizon()).map(period => {
    total = wording.money(period.coverage.monthly_total(state.family))
    Line { period: wording.period(period), total, coverage: period.coverage }
  })

  live table = data_table.table(@lines, line => line.period, @columns, every_row(@lines.size))

  <div class="card prices">
    <data_table.Table table={@table} label="What you pay">
      view cell(line, field) {
        if Benefit.from_name(field) is some(benefit) {
          <Price coverage={line.coverage} benefit={benefit}/>
        } else {
          <b>{@table.cell_text(line, field)}</b>
        }
      }
    </data_table.Table>
  </div>
}

view Price(coverage: Coverage, benefit: Benefit) {
  if coverage.of(benefit).charge(state.family) is some(charge) {
    <span>{wording.money(charge.price)} " " <small class="muted">{charge.tier.label}</small></span>
  } else {
    <span class="muted">"Not enrolled"</span>
  }
}
