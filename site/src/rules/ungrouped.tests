// A table without groups has to stay just as it was before there were any, since a reader who has
// two versions of it with different cover can put them together.
import codec
import random
import sha256
import ./audit { hidden_cells }
import ./grid { Spot }
import ./leaks { find_leaks }
import ./patches { patch_for }
import ./protect { Protected, protect }
import ./tables { grid_of, pattern }
import ./tally { Count, Totals }

fn drawn_table(seed: u64) -> Protected {
  var rng = random.new(seed)
  (height, width, zeros) = (1 + rng.below(7), 1 + rng.below(7), rng.below(6))
  counts = List.filled_by(height, _ => List.filled_by(width, _ => {
    if rng.below(8) < zeros { return Count(0) }
    Count(if rng.below(4) == 0 { 1 + rng.below(2) } else { 5 + rng.below(9) })
  }))

  totals = Totals { of_rows: rng.below(5) > 0, of_columns: rng.below(5) > 0 }
  by_hand = Set.of([Spot { row: rng.below(12), column: rng.below(12) }])
  protect(grid_of(counts, totals), 5, by_hand)
}

// The digest was taken from the page as it was then.
test "a thousand tables without groups keep their cover, reasons, warnings and patches" {
  set_time_limit(120s)
  var record = ""
  for seed in 0..1000 {
    table = drawn_table(u64(seed))
    record += pattern(table)
    for cell in hidden_cells(table) { record += cell.reason }
    for leak in find_leaks(table) {
      for spot in patch_for(table, leak) { record += table.grid.name_of(spot) }
    }
  }

  expect codec.hex(sha256.sha256(record))
    == "3e02e845f8065bb15f06ee7a0975962cf7c4cf3c3c504017b8398e5fe4bbda25"
}
