// The warnings and their patches in tables with groups, against a search that knows only the sums.
import ./grid { Spot }
import ./leaks { find_leaks }
import ./patches { kept_in, patch_for }
import ./protect { Protected, protect }
import ./tables {
  also_keeping, grid_of, grouped_grid, hidden_by_hand, kept_table, plain_sums, sparse_table,
}

// The hidden cells of a sum. Each has 1 if it's a part, and -1 if it's the end.
type Terms = List<(Spot, Int)>

// Whether `changes` can be completed, by at most 1 in each hidden cell, so that all sums still
// hold.
fn can_fit(table: Protected, sums: [Terms], edit changes: Map<Spot, Int>) -> Bool {
  var tightest: (Int, Spot)? = none
  for terms in sums {
    gap = terms.sum(((spot, sign)) => sign * (changes.get(spot) else 0))
    if gap == 0 { continue }
    free = terms.filter(((spot, _)) => not changes.has(spot))
    if free.size < gap.abs() { return false }
    if free.size < (tightest?.0 else Int.max_value()) { tightest = (free.size, free[0].0) }
  }

  (_, spot) = tightest else return true
  for change in [1, -1, 0] {
    changes[spot] = change
    if table.grid.count_at(spot) + change > 0 and can_fit(table, sums, edit changes) { return true }
  }

  _ = changes.swap_remove(spot)
  false
}

fn is_in_doubt(table: Protected, spot: Spot) -> Bool {
  would_be_in_doubt(table, spot, other => table.mark_at(other) != :shown)
}

fn would_be_in_doubt(table: Protected, spot: Spot, is_hidden: fn(Spot) -> Bool) -> Bool {
  sums = plain_sums(table.grid).map(sum => {
    hidden = sum.filter(is_hidden)
    hidden.map(other => (other, if other == sum.last() { -1 } else { 1 }))
  })

  [1, -1].any(change => {
    var changes = Map.of_pairs([(spot, change)])
    table.grid.count_at(spot) + change > 0 and can_fit(table, sums, edit changes)
  })
}

test "no warning is false, and with groups on one side none is missed" (seed: u64) {
  set_time_limit(120s)
  table = sparse_table(seed)
  leaks = find_leaks(table)
  if table.grid.rows.has_groups() and table.grid.columns.has_groups() {
    expect leaks.all(spot => table.mark_at(spot) != :cover and not is_in_doubt(table, spot))
  } else {
    secrets = table.hidden_spots().filter(spot => table.mark_at(spot) != :cover)
    expect leaks == secrets.filter(spot => not is_in_doubt(table, spot))
  }
}

test "with groups, a patch hides something new, and puts its count in doubt" (seed: u64) {
  set_time_limit(120s)
  table = sparse_table(seed)
  by_hand = table.hidden_spots().filter(spot => table.mark_at(spot) == :by_hand)
  for leak in find_leaks(table) {
    patch = patch_for(table, leak)
    expect patch.any(spot => table.mark_at(spot) == :shown)
    patched = protect(table.grid, table.threshold, Set.of(by_hand + patch))
    expect is_in_doubt(patched, leak) and not find_leaks(patched).has(leak)
  }
}

test "with groups on both sides, a subtotal of either that fixes its counts is warned of" {
  grid = grouped_grid([[1, 1, 30], [20, 40, 50], [60, 70, 80]], rows: "AA.", columns: "BB.")
  expect find_leaks(protect(grid, 2)).map(spot => grid.name_of(spot)) == ["R0 / C0", "R0 / C1"]
  turned = grouped_grid([[1, 20, 60], [1, 40, 70], [30, 50, 80]], rows: "BB.", columns: "AA.")
  expect find_leaks(protect(turned, 2)).map(spot => turned.name_of(spot)) == ["R0 / C0", "R1 / C0"]
}

test "a patch takes a longer way round if every rectangle has a kept cell" {
  grid = grid_of([[1, 1, 20, 0], [30, 40, 0, 0], [0, 0, 50, 60], [70, 0, 0, 80]])
  leak = Spot { row: 0, column: 0 }
  kept = [(0, 4), (4, 0), (1, 4), (3, 4), (4, 2)].map(((row, column)) => Spot { row, column })
  table = protect(grid, 5, kept: Set.of(kept))
  expect find_leaks(table).has(leak)
  expect patch_for(table, leak).map(spot => grid.name_of(spot)).sorted()
    == ["R0 / C2", "R2 / C2", "R2 / C3", "R3 / C0", "R3 / C3"]
}

// Whether the leak would be in doubt if every cell were hidden but the zeros and the kept ones.
fn can_patch_around_kept(table: Protected, leak: Spot) -> Bool {
  would_be_in_doubt(table, leak, spot => {
    is_free = not table.kept.has(spot) and table.grid.count_at(spot) > 0
    is_free or spot == leak or table.mark_at(spot) == :small
  })
}

// Each round keeps a cell of the last offer, until there's no way round.
test "a patch works, and with groups on one side or none has a kept cell only if it must" (
  seed: u64,
) {
  set_time_limit(120s)
  var table = kept_table(seed, longest: 4)
  for _ in 0..8 {
    leak = find_leaks(table).first() else break
    patch = patch_for(table, leak)
    newly_hidden = patch.filter(spot => table.mark_at(spot) == :shown)
    expect not newly_hidden.is_empty()
    kept = table.kept.filter(spot => not patch.has(spot))
    patched = protect(table.grid, table.threshold, hidden_by_hand(table).union(Set.of(patch)), kept)
    expect is_in_doubt(patched, leak) and not find_leaks(patched).has(leak)
    if not kept_in(table, patch).is_empty() {
      has_both = table.grid.rows.has_groups() and table.grid.columns.has_groups()
      expect has_both or not can_patch_around_kept(table, leak)
      break
    }

    table = also_keeping(table, newly_hidden[Int(seed % 7) % newly_hidden.size])
  }
}
