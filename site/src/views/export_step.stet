// The step that hands over the files.
import browser
import csv
import icons { Icon }
import widgets/toasts
import ../rules/published { Published }
import ../work

pub view ExportStep() {
  <h2>"Export"</h2>
  if work.attempt is :ready(outcome) {
    <Reminders/>
    <label>
      "Title of the table"
      <input placeholder={work.title} value={work.typed_title} on.input={work.type_title(value)}/>
    </label>
    <ForPublication table={outcome.published}/>
  } else {
    <p class="muted">"There's no table to export yet."</p>
  }
}

view Reminders() {
  if not work.strays.is_empty() {
    <p class="alert warning">
      "You have {work.strays.size.with_noun("label", "labels")} left to check, under Labels."
    </p>
  }
  if not work.leaking.is_empty() {
    <p class="alert danger">
      "A reader can still work out {work.leaking.size.with_noun("hidden count", "hidden counts")}. See Review."
    </p>
  }
}

view ForPublication(table: Published) {
  fn sheet(separator: csv.Separator) -> Text {
    table.to_sheet(work.title, work.reading.row_title, separator)
  }

  <section class="stack">
    <h3>"For publication"</h3>
    <p class="muted">"Every hidden cell is a plain x, whatever its reason."</p>
    <div class="row">
      <button class="primary" on.click={download_sheet(sheet(','), "table.csv")}>
        <Icon name={icons.download}/>"Download CSV"
      </button>
      <button on.click={copy_sheet(sheet('\t'))}><Icon name={icons.clipboard}/>"Copy"</button>
      <button on.click={Window.print()}><Icon name={icons.printer}/>"Print"</button>
    </div>
  </section>
}

// Excel needs the byte-order mark to read accents.
fn download_sheet(sheet: Str, name: Str) { Files.download(File(["\u{feff}{sheet}"], name)) }

action copy_sheet(sheet: Text) {
  queue if running

  if await Clipboard.write(sheet) {
    toasts.show("Copied. Paste it into a spreadsheet.", kind: :success)
  } else {
    toasts.show("This browser wouldn't copy it.", kind: :error)
  }
}
