// The table as readers will see it. It's drawn from the published table alone.
import ../rules/published { Published, footnote, hidden_sign }

pub view Paper(table: Published, title: Str, corner: Str, ...figure) {
  <figure class="paper" ...>
    <figcaption>{title}</figcaption>
    <div class="scroller" tabindex="0" role="group" aria-label="The published table">
      <table>
        <thead>
          <tr>
            <th scope="col">{corner}</th>
            for c in 0..table.columns.size() {
              <th scope="col" class.subtotal={table.columns.is_subtotal(c)}>
                {table.columns.heading(c)}
              </th>
            }
          </tr>
        </thead>
        <tbody>
          for r, row in table.cells key r {
            <tr class.total={table.rows.is_total(r)} class.subtotal={table.rows.is_subtotal(r)}>
              <th scope="row">{table.rows.heading(r)}</th>
              for c, cell in row key c {
                <td class.subtotal={table.columns.is_subtotal(c)}>
                  {cell?.with_commas() else hidden_sign}
                </td>
              }
            </tr>
          }
        </tbody>
      </table>
    </div>
    <p>{footnote}</p>
  </figure>
}

// About this many fit across a sheet of A4, once the browser has shrunk the page as far as it will.
const characters_on_paper = 120

// Headings wrap between their words, and the gap after a column is about two characters.
pub fn is_wide_for_paper(table: Published, corner: Str) -> Bool {
  var width = max(
    longest_word(corner),
    longest_word(table.rows.slots.map(slot => slot.heading()).join(" ")),
  ) + 2
  for c in 0..table.columns.size() {
    largest = table.cells.filter_map(row => row[c]).max() else 0
    width += max(longest_word(table.columns.heading(c)), largest.with_commas().size) + 2
  }

  width > characters_on_paper
}

fn longest_word(text: Str) -> Int {
  text.words().list().map(word => word.char_count()).max() else 0
}
