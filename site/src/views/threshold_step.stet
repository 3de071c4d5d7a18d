// The step that sets the smallest number that may appear, and which totals are published.
import ../rules/pipeline { protect_at }
import ../rules/protect { Protected, Threshold }
import ../work
import ./undo_keys

const usual_thresholds: List<Threshold> = [3, 5, 10, 20]

pub view ThresholdStep() {
  <hgroup>
    <h2>"Set the threshold"</h2>
    <p>"Any count below it is hidden, even a total. Zeros are always shown."</p>
  </hgroup>
  <label>
    "Smallest number that may appear"
    <input
      type="number"
      min="1"
      step="1"
      value={work.recipe.threshold}
      on.change={work.change(recipe => recipe.threshold = value)}
      on.keydown={if is_set(value) { undo_keys.press_in_field(event) }}
      on.beforeinput={if is_set(value) { undo_keys.before_input(event) }}
    />
  </label>
  if work.recipe.threshold == 1 {
    <p class="alert warning">"At 1, even a single person is shown."</p>
  }
  if work.attempt is :ready(outcome) {
    grid = outcome.table.grid
    <div class="costs">
      <h3>"Cells hidden at each threshold"</h3>
      for threshold in usual_thresholds {
        <Cost table={protect_at(threshold, grid, work.recipe)}/>
      }
    </div>
  }
  <fieldset class="stack">
    <legend>"Totals to publish"</legend>
    <label>
      <input
        type="checkbox"
        checked={work.recipe.totals.of_rows}
        on.change={work.change(recipe => recipe.totals.of_rows = checked)}
      />
      "Row totals"
    </label>
    <label>
      <input
        type="checkbox"
        checked={work.recipe.totals.of_columns}
        on.change={work.change(recipe => recipe.totals.of_columns = checked)}
      />
      "Column totals"
    </label>
    <small class="muted">
      "Only a published total gets cover. If readers can find a total elsewhere, leave it ticked."
      if work.attempt is :ready(outcome) and outcome.table.grid.has_groups() {
        " Subtotals are published either way."
      }
    </small>
  </fieldset>
}

// Until a typed number is set, it's no part of the work, so the browser can undo the typing.
fn is_set(typed: Str) -> Bool { typed.to_int() == Int(work.recipe.threshold) }

view Cost(table: Protected) {
  live small = table.marked(:small)
  live hidden = table.hidden_count()

  <button
    class="plain cost"
    aria-label="Use a threshold of {table.threshold}"
    aria-describedby="cost-{table.threshold}"
    aria-pressed={table.threshold == work.recipe.threshold}
    on.click={work.change(recipe => recipe.threshold = table.threshold)}
  >
    <strong>{table.threshold}</strong>
    <span class="meter">
      <span class="bar is-small" style.flex-grow={@small}></span>
      <span class="bar is-cover" style.flex-grow={@hidden - @small}></span>
      <span style.flex-grow={table.marked(:shown)}></span>
    </span>
    <span id="cost-{table.threshold}" class="figure">"{@hidden.with_commas()} hidden"</span>
  </button>
}
