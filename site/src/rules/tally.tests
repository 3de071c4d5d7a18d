const entries: List<Entry> = [
  Entry { row: "North", column: "Nurse", count: 7 },
  Entry { row: "East", column: "Miner", count: 20 },
  Entry { row: "North", column: "Miner", count: 1 },
  Entry { row: "North", column: "Nurse", count: 4 },
]

fn counts(totals: Totals) -> List<List<Int>> { tally(entries, totals).counts }

test "repeated pairs add up, and a missing pair is zero" {
  expect counts(Totals {}) == [[11, 1, 12], [0, 20, 20], [11, 21, 32]]
}

test "only the totals that were asked for are there" {
  expect counts(Totals { of_columns: false }) == [[11, 1, 12], [0, 20, 20]]
  expect counts(Totals { of_rows: false }) == [[11, 1], [0, 20], [11, 21]]
}

test "names keep the order in which they first appear" {
  rows = tally(entries, Totals {}).rows
  expect List.filled_by(rows.size(), at => rows.heading(at)) == ["North", "East", "Total"]
}
