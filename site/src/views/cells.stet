// The table under review. A bar takes the place of each hidden count.
import fields
import icons { Icon }
import extra/data_table
import ../rules/grid { Spot }
import ../rules/protect { Protected }
import ../rules/reasons { covered_by }
import ../work

data Row { at: Int, name: Text, is_subtotal: Bool, is_total: Bool }
Row is fields.Fields

pub view Cells(table: Protected, selected: Spot?, on.choose: Spot) {
  var top_row = 0
  live down = table.grid.rows
  live across = table.grid.columns
  live rows = List.filled_by(@down.size(), at => Row {
    at,
    name: @down.heading(at),
    is_subtotal: @down.is_subtotal(at),
    is_total: @down.is_total(at),
  })

  live names = data_table.column("name", work.reading.row_title, sortable: false)
  live counts = List.filled_by(@across.size(), at => count_column(at, @across.heading(at)))
  live sheet = data_table.table(@rows, row => "{row.at}", [@names] + @counts, is_paged: false)
  live cursor = selected else Spot { row: 0, column: 0 }
  live covered: List<Spot> = if selected is some(spot) { covered_by(table, spot) } else { [] }

  // The cursor's cell takes Tab, but it isn't drawn while it's far out of view.
  fn enter(key: KeyEvent) {
    if Window.find("#cells:focus", "id").is_empty() { return }
    key.prevent_default()
    is_drawn = not Window.find("#cell-{@cursor.row}-{@cursor.column}", "id").is_empty()
    spot = if is_drawn { @cursor } else { Spot { ..@cursor, row: @top_row } }
    Window.focus("cell-{spot.row}-{spot.column}")
    bring_into_view(spot)
  }

  fn press(key: KeyEvent, from: Spot) {
    (row, column) = step_for(key.key) else return
    key.prevent_default()
    next = Spot { row: from.row + row, column: from.column + column }
    if not table.grid.has(next) { return }
    on.choose(next)
    Window.focus("cell-{next.row}-{next.column}")
  }

  <data_table.Table
    table={@sheet}
    id="cells"
    label="Counts under review"
    cards={false}
    class="cells pin-first"
    on.scroll={if event.top_row_key.to_int() is some(row) { @top_row = row }}
    on.keydown.tab={enter(event)}
  >
    view row(_, row) {
      <tr class.total={row.record.is_total} class.subtotal={row.record.is_subtotal}>
        <th scope="row" title={row.record.name}>{row.record.name}</th>
        for column in 0..@across.size() {
          spot = Spot { row: row.record.at, column }
          if not table.grid.has(spot) { continue }
          <td
            class.total={@across.is_total(column)}
            class.subtotal={@across.is_subtotal(column)}
            class.in-line={selected?.row == spot.row or selected?.column == column}
            class.covered={@covered.has(spot)}
          >
            <Cell
              table={table}
              spot={spot}
              aria-pressed={selected == spot}
              tabindex={if spot == @cursor { 0 } else { -1 }}
              on.click={on.choose(spot)}
              on.keydown={press(event, spot)}
            />
          </td>
        }
      </tr>
    }
  </data_table.Table>
}

// Only the rows near the screen are drawn, so the row has to be fetched before its cell exists.
pub action bring_into_view(spot: Spot) {
  restart if running

  Window.reveal_row("cells", "{spot.row}")
  await next_draw()
  Window.scroll_into_view("cell-{spot.row}-{spot.column}")
}

fn count_column(at: Int, heading: Str) -> data_table.Column {
  data_table.column("{at}", heading, numeric: true, has_data: false)
}

table step_for(key: Str) -> (Int, Int)? {
  "ArrowUp"    => (-1, 0)
  "ArrowDown"  => (1, 0)
  "ArrowLeft"  => (0, -1)
  "ArrowRight" => (0, 1)
  else         => none
}

view Cell(table: Protected, spot: Spot, ...button) {
  mark = table.mark_at(spot)
  count = table.grid.count_at(spot)
  content: Text = if mark == :shown { count.with_commas() } else { mark.label }
  is_kept = table.kept.has(spot)
  keeping = if not is_kept {
    ""
  } else if mark == :shown {
    ", kept visible"
  } else {
    ", though kept"
  }
  <button
    id="cell-{spot.row}-{spot.column}"
    class="plain"
    class.zero={count == 0}
    aria-label="{table.grid.name_of(spot)}: {content}{keeping}"
    ...
  >
    if is_kept {
      <span class="kept">
        <Icon name={if mark == :shown { icons.pin } else { icons.pin_off }}/>
      </span>
    }
    if mark == :shown {
      {content}
    } else {
      if work.leaking.has(spot) {
        <span class="leak"><Icon name={icons.triangle_alert}/></span>
      }
      <span class="bar is-{mark.name}"><span class="sr-only">{content}</span></span>
    }
  </button>
}
