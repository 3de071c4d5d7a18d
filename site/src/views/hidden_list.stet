// Every hidden cell with its true count, as the audit sheet lists them.
import icons { Icon }
import extra/data_table { DataTable }
import ../rules/audit { hidden_cells }
import ../rules/protect { Protected }

const columns = [
  data_table.column("row", "Row"),
  data_table.column("column", "Column"),
  data_table.column("count", "True count"),
  data_table.column("kind", "Kind", filter: true),
  data_table.column("reason", "Reason", sortable: false, cell_class: "wrap"),
]

pub view HiddenList(table: Protected) {
  live cells = hidden_cells(table)
  live list = data_table.table(@cells, cell => "{cell.id}", columns)

  <div class="stack audit">
    <p class="alert warning">
      <Icon name={icons.lock}/>"Private. These are the counts that the table hides."
    </p>
    <DataTable table={@list} label="Hidden cells" empty="Nothing is hidden."/>
  </div>
}
