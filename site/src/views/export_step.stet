// The step that hands over the files.
import icons { Icon }
import widgets/toasts
import ../downloads { save_audit, save_table }
import ../rules/axis { Axis }
import ../rules/pipeline { Outcome }
import ../rules/protect { Protected }
import ../rules/published { Published }
import ../rules/recipe { Side }
import ../work
import ./missing_labels { MissingLabels }
import ./paper { is_wide_for_paper }
import ./recipe_files { RecipeFiles }
import ./undo_keys

pub view ExportStep() {
  <h2>"Export"</h2>
  <MissingLabels/>
  if work.attempt is :ready(outcome) {
    <Reminders table={outcome.table}/>
    <Ungrouped side={:rows} axis={outcome.published.rows}/>
    <Ungrouped side={:columns} axis={outcome.published.columns}/>
    <label>
      "Title of the table"
      <input
        placeholder={work.title}
        value={work.typed_title}
        on.input={work.type_title(value)}
        on.keydown={undo_keys.press_in_field(event)}
        on.beforeinput={undo_keys.before_input(event)}
      />
    </label>
    <ForPublication table={outcome.published}/>
    <ForTheRecord outcome={outcome}/>
  } else {
    <p class="muted">"There's no table to export yet."</p>
  }
  <RecipeFiles/>
}

view Reminders(table: Protected) {
  live overruled = table.overruled().size

  if not work.strays.is_empty() {
    <p class="alert warning">
      "You have {work.strays.size.with_noun("label", "labels")} left to check, under Labels."
    </p>
  }
  if @overruled > 0 {
    <p class="alert warning">
      "{@overruled.with_noun("cell that you kept has", "cells that you kept have")} to be hidden anyway. See Review."
    </p>
  }
  if not work.leaking.is_empty() {
    <p class="alert danger">
      "A reader can still work out {work.leaking.size.with_noun("hidden count", "hidden counts")}. See Review."
    </p>
  }
}

// A category that was forgotten would be missing from its subtotal, and nothing else would show it.
view Ungrouped(side: Side, axis: Axis) {
  if work.recipe.membership(side).group_names().is_empty() { return }

  noun = if side == :rows { "row" } else { "column" }
  count = axis.count_ungrouped()

  <p class="alert ungrouped">
    if count == 0 {
      "Every {noun} is in a group."
    } else {
      "{count.with_noun("{noun} is", "{noun}s are")} in no group."
    }
  </p>
}

view ForPublication(table: Published) {
  <section class="stack">
    <h3>"For publication"</h3>
    <p class="muted">"Every hidden cell is a plain x, whatever its reason."</p>
    <div class="row">
      <button class="primary" on.click={save_table(table)}>
        <Icon name={icons.download}/>"Download CSV"
      </button>
      <button on.click={copy_table(table)}><Icon name={icons.clipboard}/>"Copy"</button>
      <button on.click={Window.print()}><Icon name={icons.printer}/>"Print"</button>
    </div>
    if is_wide_for_paper(table, work.reading.row_title) {
      <small class="muted">
        "This is wide for paper. Check the print preview for lost columns."
      </small>
    }
  </section>
}

view ForTheRecord(outcome: Outcome) {
  <section class="stack private">
    <h3><Icon name={icons.lock}/>" For your records only"</h3>
    <p class="muted">
      "The audit sheet has each hidden count and its reason, the kept cells, and each label's changes and group."
    </p>
    <div class="row">
      <button on.click={save_audit(outcome)}>
        <Icon name={icons.download}/>"Download audit sheet"
      </button>
    </div>
  </section>
}

action copy_table(table: Published) {
  queue if running

  if await Clipboard.write(table.to_sheet(work.title, work.reading.row_title, '\t')) {
    toasts.show("Copied. Paste it into a spreadsheet.", kind: :success)
  } else {
    toasts.show("This browser wouldn't copy it.", kind: :error)
  }
}
