const entries: List<Entry> = [
  Entry { row: "North", column: "Nurse", count: 7 },
  Entry { row: "East", column: "Miner", count: 20 },
  Entry { row: "North", column: "Miner", count: 1 },
  Entry { row: "North", column: "Nurse", count: 4 },
]

fn counts(totals: Totals) -> List<List<Int>> { tally(entries, totals).counts }

test "repeated pairs add up, and a missing pair is zero" {
  expect counts(Totals {}) == [[11, 1, 12], [0, 20, 20], [11, 21, 32]]
}

test "only the totals that were asked for are there" {
  expect counts(Totals { of_columns: false }) == [[11, 1, 12], [0, 20, 20]]
  expect counts(Totals { of_rows: false }) == [[11, 1], [0, 20], [11, 21]]
}

test "names keep the order in which they first appear" {
  rows = tally(entries, Totals {}).rows
  expect List.filled_by(rows.size(), at => rows.heading(at)) == ["North", "East", "Total"]
}

test "a subtotal is its group's count, and a total counts everybody once" {
  more = entries + [Entry { row: "South", column: "Carer", count: 100 }]
  upland: Groups = Map.of_pairs([("North", "Upland"), ("South", "Upland")])
  health: Groups = Map.of_pairs([("Nurse", "Health"), ("Carer", "Health")])
  expect tally(more, Totals {}, upland, health).counts == [
    [11, 0, 11, 1, 12],
    [0, 100, 100, 0, 100],
    [11, 100, 111, 1, 112],
    [0, 0, 0, 20, 20],
    [11, 100, 111, 21, 132],
  ]
}
