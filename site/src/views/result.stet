// The table that the steps have made, or the reason that there isn't one.
import ../rules/pipeline { Obstacle, max_cells }
import ../work
import ./review { Review }

pub view Result() {
  <section class="result" aria-label="The table">
    match work.attempt {
      :ready(outcome) => <Review table={outcome.table}/>
      :blocked(obstacle) => <p class="empty" role="status">{explain(obstacle)}</p>
    }
  </section>
}

fn explain(obstacle: Obstacle) -> Text {
  match obstacle {
    :no_counts => "Paste your counts, and the table will appear here."
    :unread_lines(lines) => "{lines.with_noun("line", "lines")} can't be read, so no total would be exact. See the list under Counts."
    :all_left_out => "Every count has been left out. Bring a label back under Labels."
    :too_large(rows, columns) => "{rows} rows by {columns} columns is over this page's limit of {max_cells.with_commas()} cells. Merge some, or leave some out."
  }
}
