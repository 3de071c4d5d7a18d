// A table has to get the same cover from every version of the page, since a reader who has two
// versions of it with different cover can put them together. So these digests must never change.
import codec
import random
import sha256
import ./audit { hidden_cells }
import ./grid { Spot }
import ./leaks { find_leaks }
import ./patches { patch_for }
import ./protect { Protected, protect }
import ./tables { grid_of, pattern, sparse_table }
import ./tally { Count, Totals }

fn plain_table(seed: u64) -> Protected {
  var rng = random.new(seed)
  (height, width, zeros) = (1 + rng.below(7), 1 + rng.below(7), rng.below(6))
  counts = List.filled_by(height, _ => List.filled_by(width, _ => {
    if rng.below(8) < zeros { return Count(0) }
    Count(if rng.below(4) == 0 { 1 + rng.below(2) } else { 5 + rng.below(9) })
  }))

  totals = Totals { of_rows: rng.below(5) > 0, of_columns: rng.below(5) > 0 }
  by_hand = Set.of([Spot { row: rng.below(12), column: rng.below(12) }])
  protect(grid_of(counts, totals), 5, by_hand)
}

// Sums up the cover, the reasons, the warnings and the patches of this many tables.
fn digest_of(tables: Int, table_for: fn(u64) -> Protected) -> Text {
  var record = ""
  for seed in 0..tables {
    table = table_for(u64(seed))
    record += pattern(table)
    for cell in hidden_cells(table) { record += cell.reason }
    for leak in find_leaks(table) {
      for spot in patch_for(table, leak) { record += table.grid.name_of(spot) }
    }
  }

  codec.hex(sha256.sha256(record))
}

// The digest was taken before there were groups.
test "a thousand tables without groups have the same cover, reasons, warnings and patches" {
  set_time_limit(120s)
  expect digest_of(1000, seed => plain_table(seed))
    == "3e02e845f8065bb15f06ee7a0975962cf7c4cf3c3c504017b8398e5fe4bbda25"
}

// The digest was taken before cells could be kept.
test "five hundred tables with groups have the same cover, reasons, warnings and patches" {
  set_time_limit(120s)
  expect digest_of(500, seed => sparse_table(seed))
    == "fd7bcea7312d929a79e5411daa71a0516ea29cedab85ed91be961b23ebde232d"
}
