// What the form's tables have in common. They're read like paper, so every row is drawn, in its
// order.
import extra/data_table { Column, Query }

pub fn every_row(count: Int) -> Query { Query { page_size: max(count, 1) } }

pub fn column(field: Str, label: Str) -> Column {
  data_table.column(field, label, sortable: false, cell_class: "wrap")
}
