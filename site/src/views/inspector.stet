// One cell's true count, its reason, and what a reader can work out from the sums that it's in.
import icons { Icon }
import ../rules/grid { Spot }
import ../rules/patches { kept_in, patch_for }
import ../rules/protect { Protected }
import ../rules/reasons { keeping_label, reason, subtractions }
import ../work

pub view Inspector(table: Protected, spot: Spot, on.close) {
  mark = table.mark_at(spot)

  <aside class="inspector is-{mark.name}" aria-label="About this cell">
    <p class="true-count">
      <strong>{table.grid.count_at(spot).with_commas()}</strong>
      <small>
        if mark == :shown { "published" } else { <Icon name={icons.lock}/>"private" }
      </small>
    </p>
    <div class="about">
      <h2>
        {table.grid.name_of(spot)} <span class="badge">{mark.label}</span>
        if table.kept.has(spot) { <span class="badge">{keeping_label(mark)}</span> }
      </h2>
      <p class="reason">{reason(table, spot)}</p>
      <dl>
        for subtraction in subtractions(table, spot) {
          <dt>{subtraction.sum}</dt>
          <dd>{subtraction.working}</dd>
        }
      </dl>
      if work.leaking.has(spot) { <Leak table={table} spot={spot}/> }
      <Wishes table={table} spot={spot}/>
    </div>
    <button class="icon small ghost" aria-label="Close" on.click={on.close()}>
      <Icon name={icons.x}/>
    </button>
  </aside>
}

// A small cell can't be kept, and one that's hidden by hand has to be released first.
view Wishes(table: Protected, spot: Spot) {
  mark = table.mark_at(spot)
  is_kept = table.kept.has(spot)

  if mark == :small and not is_kept { return }

  <div class="row">
    if is_kept or mark is :shown | :cover {
      <button
        class="small"
        on.click={
          if is_kept { work.release(:keep, table.grid, spot) } else { work.keep(table.grid, spot) }
        }
      >
        if is_kept { "Stop keeping" } else { "Keep visible" }
      </button>
    }
    if mark is :shown | :by_hand and table.grid.count_at(spot) > 0 {
      <button
        class="small"
        on.click={
          if mark == :shown {
            work.hide(table.grid, [spot])
          } else {
            work.release(:hide, table.grid, spot)
          }
        }
      >
        if mark == :shown { "Hide this cell" } else { "Stop hiding by hand" }
      </button>
    }
  </div>
}

view Leak(table: Protected, spot: Spot) {
  // Cover that's part of the patch is hidden by hand too, or it could move elsewhere.
  live patch = patch_for(table, spot).filter(other => table.mark_at(other) != :small)
  live names =
    @patch.filter(other => table.mark_at(other) == :shown).map(other => table.grid.name_of(other))
  live kept = kept_in(table, @patch).map(other => table.grid.name_of(other))

  <div class="leak">
    <p>
      <strong>"A reader can still work this count out. "</strong>
      "No other number fits all the totals, given that a hidden cell is never zero."
    </p>
    if not @kept.is_empty() {
      <p>
        "The page found no way around your kept cells. This would stop keeping {@kept.join(" and ")}."
      </p>
    }
    <button class="small" on.click={work.hide(table.grid, @patch)}>
      "Also hide {@names.join(" and ")}"
    </button>
  </div>
}
