// The table as readers will see it. It's drawn from the published table alone.
import ../rules/published { Published, footnote, hidden_sign }

pub view Paper(table: Published, title: Str, corner: Str, ...figure) {
  <figure class="paper" ...>
    <figcaption>{title}</figcaption>
    <div class="scroller" tabindex="0" role="group" aria-label="The published table">
      <table>
        <thead>
          <tr>
            <th scope="col">{corner}</th>
            for c in 0..table.columns.size() { <th scope="col">{table.columns.heading(c)}</th> }
          </tr>
        </thead>
        <tbody>
          for r, row in table.cells key r {
            <tr class.total={table.rows.is_total(r)}>
              <th scope="row">{table.rows.heading(r)}</th>
              for c, cell in row key c { <td>{cell?.with_commas() else hidden_sign}</td> }
            </tr>
          }
        </tbody>
      </table>
    </div>
    <p>{footnote}</p>
  </figure>
}
