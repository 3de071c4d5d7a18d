// The officer's own view of the table, which shows why each cell is hidden.
import fields
import extra/data_table
import ../rules/grid { Spot }
import ../rules/marks { Mark }
import ../rules/protect { Protected }
import ../work

pub view Review(table: Protected) {
  <Summary table={table}/>
  <Cells table={table}/>
}

view Summary(table: Protected) {
  live cells = table.grid.rows.size() * table.grid.columns.size()

  <ul class="summary">
    <li>
      <strong>"{table.marked(:shown).with_commas()} of {@cells.with_commas()}"</strong>
      " cells shown"
    </li>
    <Key mark={:small} count={table.marked(:small)} label="below {table.threshold}"/>
    <Key mark={:cover} count={table.marked(:cover)} label="hidden as cover"/>
  </ul>
}

view Key(mark: Mark, count: Int, label: Str) {
  <li><span class="bar is-{mark.name}"></span><strong>{count.with_commas()}</strong>" {label}"</li>
}

data Row { at: Int, name: Text }
Row is fields.Fields

view Cells(table: Protected) {
  live down = table.grid.rows
  live across = table.grid.columns
  live rows = List.filled_by(@down.size(), at => Row { at, name: @down.heading(at) })
  live columns = [data_table.column("name", work.reading.row_title, sortable: false)]
    + List.filled_by(
      @across.size(),
      at => data_table.column("{at}", @across.heading(at), numeric: true, has_data: false),
    )
  live sheet = data_table.table(@rows, row => "{row.at}", @columns, is_paged: false)

  <data_table.Table
    table={@sheet}
    label="Counts under review"
    cards={false}
    class="cells pin-first"
  >
    view row(_, row) {
      <tr class.total={@down.is_total(row.record.at)}>
        <th scope="row">{row.record.name}</th>
        for column in 0..@across.size() {
          <Cell table={table} spot={Spot { row: row.record.at, column }}/>
        }
      </tr>
    }
  </data_table.Table>
}

view Cell(table: Protected, spot: Spot) {
  if not table.grid.has(spot) { return }

  mark = table.mark_at(spot)
  count = table.grid.count_at(spot)

  <td class.total={table.grid.columns.is_total(spot.column)} class.zero={count == 0}>
    if mark == :shown {
      {count.with_commas()}
    } else {
      <span class="bar is-{mark.name}"><span class="sr-only">{mark.label}</span></span>
    }
  </td>
}
