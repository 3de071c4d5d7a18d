// The table that the steps have made, or the reason that there isn't one.
import widgets/tabs
import ../rules/pipeline { Obstacle, Outcome, max_cells }
import ../work
import ./hidden_list { HiddenList }
import ./paper { Paper }
import ./promise { Promise }
import ./review { Review }

pub table Sheet | label: Str {
  review        | "Review"
  published     | "As published"
  hidden        | "Hidden cells"
}

const headings_listed = 8

var showing = Sheet.review

pub fn show(sheet: Sheet) { @showing = sheet }

pub view Result() {
  <section class="result" aria-label="The table">
    match work.attempt {
      :ready(outcome) => <Sheets outcome={outcome}/>
      :blocked(obstacle) => <NoTable obstacle={obstacle}/>
    }
  </section>
}

view Sheets(outcome: Outcome) {
  <tabs.Tabs
    id="sheets"
    aria-label="Views of the table"
    items={Sheet.all}
    selected={@showing}
    on.select={show(value)}
  >
    view label(sheet) { {sheet.label} }
  </tabs.Tabs>
  <tabs.Panel id="sheets" class="sheet-panel">
    if @showing == :review { <Review table={outcome.table}/> }
    if @showing == :hidden { <HiddenList table={outcome.table}/> }

    // This is always drawn, so that it's what the browser prints from any tab.
    <Paper
      table={outcome.published}
      title={work.title}
      corner={work.reading.row_title}
      class.print-only={@showing != :published}
    />
    <Promise
      threshold={outcome.published.threshold}
      has_subtotals={outcome.table.grid.has_groups()}
    />
  </tabs.Panel>
}

view NoTable(obstacle: Obstacle) {
  <div class="no-table">
    <p role="status">{explain(obstacle)}</p>
    if obstacle is :small_headings(headings) {
      <button on.click={work.confirm_labels(headings)}>"They're labels, so print them"</button>
    }
    if obstacle is :no_counts | :unknown_layout | :unread_lines(_) | :small_headings(_) {
      <div class="layouts">
        <figure>
          <figcaption>"The page reads a list"</figcaption>
          <pre>"District,Occupation,Workers\nNorth,Nurse,120\nNorth,Miner,3"</pre>
        </figure>
        <figure>
          <figcaption>"or a whole table"</figcaption>
          <pre>"District,Nurse,Miner\nNorth,120,3\nSouth,85,14"</pre>
        </figure>
      </div>
    }
  </div>
}

fn explain(obstacle: Obstacle) -> Text {
  match obstacle {
    :no_counts => "Paste your counts, and the table will appear here."
    :unknown_layout => "Is this a list or a whole table? Say which with “Read as”, under Counts."
    :unread_lines(lines) => "{lines.with_noun("line", "lines")} can't be read, so no total would be exact. See the list under Counts."
    :all_left_out => "Every count has been left out. Bring a label back under Labels."
    :too_large(rows, columns) => "{rows} rows by {columns} columns is over this page's limit of {max_cells.with_commas()} cells. Merge some, or leave some out."
    :small_headings(headings) => "These headings may be counts below {work.recipe.threshold}: {first_few(headings)}. If they are, change “Read as” under Counts, or paste the table with its labels."
  }
}

fn first_few(headings: [Text]) -> Text {
  if headings.size <= headings_listed { return headings.join(", ") }
  "{headings[..headings_listed].join(", ")} and {headings.size - headings_listed} more"
}

expect first_few(List.filled_by(10, at => "{at + 1}")) == "1, 2, 3, 4, 5, 6, 7, 8 and 2 more"
