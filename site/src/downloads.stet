// The files that leave the page.
import browser
import ./rules/audit { Audit }
import ./rules/pipeline { Outcome }
import ./rules/published { Published }
import ./work

// Excel needs this to read accents.
const byte_order_mark = "\u{feff}"

pub fn save_table(table: Published) { Files.download(File([published_file(table)], "table.csv")) }

fn published_file(table: Published) -> Text {
  byte_order_mark + table.to_sheet(work.title, work.reading.row_title, ',')
}

pub fn save_audit(outcome: Outcome) {
  record = Audit {
    title: work.title,
    made_at: Clock.now(),
    reading: work.reading,
    recipe: work.recipe,
    table: outcome.table,
    published_file: published_file(outcome.published),
  }

  Files.download(File([byte_order_mark + record.to_sheet()], "PRIVATE-audit-sheet.csv"))
}

pub fn save_recipe() {
  Files.download(File([work.recipe.to_file()], "PRIVATE-recipe.json"))
}
