// A table with no kept cell has to stay just as it was before cells could be kept. ungrouped.tests
// has those without groups.
import codec
import sha256
import ./audit { hidden_cells }
import ./leaks { find_leaks }
import ./patches { patch_for }
import ./tables { pattern, sparse_table }

// The digest was taken from the page as it was then.
test "five hundred tables with groups keep their cover, reasons, warnings and patches" {
  set_time_limit(120s)
  var record = ""
  for seed in 0..500 {
    table = sparse_table(u64(seed))
    record += pattern(table)
    for cell in hidden_cells(table) { record += cell.reason }
    for leak in find_leaks(table) {
      for spot in patch_for(table, leak) { record += table.grid.name_of(spot) }
    }
  }

  expect codec.hex(sha256.sha256(record))
    == "fd7bcea7312d929a79e5411daa71a0516ea29cedab85ed91be961b23ebde232d"
}
