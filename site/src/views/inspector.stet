// One cell's true count, its reason, and what a reader can work out from its row and column.
import icons { Icon }
import ../rules/grid { Spot }
import ../rules/protect { Protected }
import ../rules/reasons { reason, subtraction }
import ../work

pub view Inspector(table: Protected, spot: Spot, on.close) {
  mark = table.mark_at(spot)

  <aside class="inspector is-{mark.name}" aria-label="About this cell">
    <p class="true-count">
      <strong>{table.grid.count_at(spot).with_commas()}</strong>
      <small>
        if mark == :shown { "published" } else { <Icon name={icons.lock}/>"private" }
      </small>
    </p>
    <div class="about">
      <h2>{table.grid.name_of(spot)} <span class="badge">{mark.label}</span></h2>
      <p class="reason">{reason(table, spot)}</p>
      <dl>
        <dt>"Its row"</dt>
        <dd>{subtraction(table, :row(spot.row))}</dd>
        <dt>"Its column"</dt>
        <dd>{subtraction(table, :column(spot.column))}</dd>
      </dl>
      if mark is :shown | :by_hand and table.grid.count_at(spot) > 0 {
        <button
          class="small"
          on.click={
            if mark == :shown {
              work.hide(table.grid, [spot])
            } else {
              work.release(table.grid, spot)
            }
          }
        >
          if mark == :shown { "Hide this cell" } else { "Stop hiding by hand" }
        </button>
      }
    </div>
    <button class="icon small ghost" aria-label="Close" on.click={on.close()}>
      <Icon name={icons.x}/>
    </button>
  </aside>
}
