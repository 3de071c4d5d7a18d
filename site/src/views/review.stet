// The officer's own view of the table, which shows why each cell is hidden.
import ../rules/grid { Place, Spot }
import ../rules/marks { Mark }
import ../rules/protect { Protected }
import ./cells { Cells }
import ./inspector { Inspector }

// This outlasts the view, which goes whenever a line of the counts is half typed.
var chosen: Place? = none

pub view Review(table: Protected) {
  live selected: Spot? = if @chosen is some(place) { table.grid.find(place) } else { none }

  <Summary table={table}/>
  <Cells table={table} selected={@selected} on.choose={@chosen = table.grid.place_of(value)}/>
  <div class="dock" aria-live="polite">
    if @selected is some(spot) {
      <Inspector table={table} spot={spot} on.close={@chosen = none}/>
    } else {
      <p class="hint">"Click any hidden cell for its reason. The arrow keys move between cells."</p>
    }
  </div>
}

view Summary(table: Protected) {
  live all = table.grid.rows.size() * table.grid.columns.size()

  <ul class="summary">
    <li>
      <strong>"{table.marked(:shown).with_commas()} of {@all.with_commas()}"</strong>" cells shown"
    </li>
    <Key mark={:small} count={table.marked(:small)} label="below {table.threshold}"/>
    <Key mark={:cover} count={table.marked(:cover)} label="hidden as cover"/>
    if table.marked(:by_hand) > 0 {
      <Key mark={:by_hand} count={table.marked(:by_hand)} label="by hand"/>
    }
  </ul>
}

view Key(mark: Mark, count: Int, label: Str) {
  <li><span class="bar is-{mark.name}"></span><strong>{count.with_commas()}</strong>" {label}"</li>
}
