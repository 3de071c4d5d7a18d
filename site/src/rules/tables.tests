// Small tables for the rules' tests.
import ./grid { Grid }
import ./protect { Protected }
import ./tally { Count, Entry, Totals, tally }

// The rows are named R0, R1 and so on, and the columns C0, C1 and so on.
pub fn entries_of(counts: List<List<Count>>) -> List<Entry> {
  var entries = List<Entry>()
  for r, row in counts {
    for c, count in row { entries.push(Entry { row: "R{r}", column: "C{c}", count }) }
  }

  entries
}

pub fn grid_of(counts: List<List<Count>>, totals: Totals = Totals {}) -> Grid {
  tally(entries_of(counts), totals)
}

// Each row is a word, with s for small, c for cover, h for by hand and a dot for shown.
pub fn pattern(table: Protected) -> Text {
  table.marks.map(row => row.map(mark => [".", "s", "h", "c"][Int(mark)]).join("")).join(" ")
}

pub type Length = Int where 1 <= it <= 5
pub type Few = Int where 0 <= it <= 12

// A generated table, which is full of zeros, ties and small counts.
pub data Drawn { height: Length, width: Length, counts: [Few; 25], totals: Totals }

pub fn Drawn.grid(self) -> Grid {
  counts = List.filled_by(@height, r => List.filled_by(@width, c => Count(@counts[r * 5 + c])))
  grid_of(counts, @totals)
}
