// The officer's own view of the table, which shows why each cell is hidden.
import icons { Icon }
import ../rules/grid { Place, Spot }
import ../rules/marks { Mark }
import ../rules/protect { Protected }
import ../work
import ./cells { Cells }
import ./inspector { Inspector }

// This outlasts the view, which goes whenever a line of the counts is half typed.
var chosen: Place? = none

pub view Review(table: Protected) {
  live selected: Spot? = if @chosen is some(place) { table.grid.find(place) } else { none }
  live overruled = table.overruled()

  fn show_next(spots: [Spot]) {
    after = spots.find_where(spot => spot == @selected).map(at => at + 1) else 0
    choose(spots[after % spots.size])
  }

  fn choose(spot: Spot) {
    @chosen = table.grid.place_of(spot)
    cells.bring_into_view(spot)
  }

  <div class="row">
    <Summary table={table}/>
    if not @overruled.is_empty() {
      <button class="small end overruled" on.click={show_next(@overruled)}>
        <Icon name={icons.pin_off}/>"{@overruled.size} kept, but hidden"
      </button>
    }
    if not work.leaking.is_empty() {
      <button class="small end leaks" on.click={show_next(work.leaking)}>
        <Icon name={icons.triangle_alert}/>"{work.leaking.size} can still be worked out"
      </button>
    }
  </div>
  <Cells table={table} selected={@selected} on.choose={choose(value)}/>
  <div class="dock" aria-live="polite">
    if @selected is some(spot) {
      <Inspector key={spot} table={table} spot={spot} on.close={@chosen = none}/>
    } else {
      <Hint/>
    }
  </div>
}

view Hint() {
  <div class="hint">
    <Icon name={icons.mouse_pointer_click}/>
    <p>
      <strong>"Click any hidden cell for its reason. "</strong>
      "A lone hidden cell is just its total minus the rest, so a second is hidden beside it as cover."
    </p>
  </div>
}

view Summary(table: Protected) {
  live all = table.grid.rows.size() * table.grid.columns.size()
  live kept = table.kept.size - table.overruled().size

  <ul class="summary">
    <li>
      <strong>"{table.marked(:shown).with_commas()} of {@all.with_commas()}"</strong>" cells shown"
    </li>
    <Key mark={:small} count={table.marked(:small)} label="below {table.threshold}"/>
    <Key mark={:cover} count={table.marked(:cover)} label="hidden as cover"/>
    if table.marked(:by_hand) > 0 {
      <Key mark={:by_hand} count={table.marked(:by_hand)} label="by hand"/>
    }
    if @kept > 0 {
      <li>
        <span class="pin"><Icon name={icons.pin}/></span>
        <strong>{@kept.with_commas()}</strong>" kept visible"
      </li>
    }
  </ul>
}

view Key(mark: Mark, count: Int, label: Str) {
  <li><span class="bar is-{mark.name}"></span><strong>{count.with_commas()}</strong>" {label}"</li>
}
