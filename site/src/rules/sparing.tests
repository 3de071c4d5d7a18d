import ./protect { Protected, protect }
import ./tables {
  Drawn, Length, also_keeping, grid_of, grouped_grid, hidden_by_hand, kept_table, pattern,
  plain_sums, sparse_table,
}

test "a small subtotal is covered by an ungrouped cell, and not by another subtotal" {
  grid = grouped_grid([[10, 2], [40, 1], [50, 60], [70, 80], [500, 600]], rows: "AABB.")
  expect pattern(protect(grid, 5)) == "cs. cs. cs. ... ... ... cc. ..."
}

test "where a subtotal has to go, a total stays, and one rectangle is enough" {
  grid = grouped_grid([[30, 2, 9], [8, 60, 70], [50, 7, 40], [20, 90, 6]], rows: "ABCD")
  table = protect(grid, 5)
  expect table.hidden_count() == 8 and table.hidden_spots().all(spot => rank(grid, spot) < 2)
}

test "a larger cell is given up if the smaller would cost a subtotal two sums away" {
  grid = grouped_grid([[2, 6, 50], [70, 0, 80], [20, 30, 40]], rows: "AA.")
  expect pattern(protect(grid, 5)) == "s.c. c.c. .... .... ...."
}

// 2 for a total, 1 for a subtotal, and 0 for a plain cell.
fn rank(grid: Grid, spot: Spot) -> Int {
  if grid.rows.is_total(spot.row) or grid.columns.is_total(spot.column) { return 2 }
  Int(grid.rows.is_subtotal(spot.row) or grid.columns.is_subtotal(spot.column))
}

// Whether some of these cells would cover all that must be hidden. One that's alone in a sum can be
// in no such cover.
fn can_cover_with(table: Protected, take cells: Set<Spot>) -> Bool {
  sums = plain_sums(table.grid)
  while sums.first_where(sum => sum.count(spot => cells.has(spot)) == 1) is some(sum) {
    cells.retain(spot => not sum.has(spot))
  }

  table.hidden_spots().all(spot => table.mark_at(spot) == :cover or cells.has(spot))
}

test "no total or subtotal is cover if lesser cells could take its place" (seed: u64) {
  set_time_limit(120s)
  expect_sparing(sparse_table(seed))
}

fn nonzero_in(grid: Grid) -> List<Spot> {
  plain_sums(grid).flatten().filter(spot => grid.count_at(spot) > 0)
}

fn expect_sparing(table: Protected) {
  grid = table.grid
  free = nonzero_in(grid).filter(spot => not table.kept.has(spot))
  for cover in table.hidden_spots() {
    if table.mark_at(cover) != :cover or rank(grid, cover) == 0 { continue }
    lesser = free.filter(spot => rank(grid, spot) < rank(grid, cover))
    others = table.hidden_spots().filter(spot => spot != cover)
    expect can_cover_with(table, Set.of(lesser + others + [cover]))
    expect not can_cover_with(table, Set.of(lesser + others))
  }
}

fn keeping(grid: Grid, kept: [(Int, Int)]) -> Text {
  pattern(protect(grid, 5, kept: Set.of(kept.map(((row, column)) => Spot { row, column }))))
}

test "cover moves off a kept cell, and takes totals only if it must" {
  grid = grid_of([[2, 50, 9], [70, 80, 90], [8, 60, 30]])
  expect keeping(grid, [(2, 2)]) == "sc.. .... cc.. ...."
  expect keeping(grid, [(2, 2), (2, 0), (0, 2)]) == "sc.. cc.. .... ...."
  expect keeping(grid_of([[50, 2], [60, 30]]), [(0, 0)]) == ".sc .cc ..."
}

test "a kept cell that's small stays hidden, with its usual cover" {
  expect keeping(grid_of([[50, 2], [60, 30]]), [(0, 1)]) == "cs. cc. ..."
}

test "of two kept cells that would give a small one away, the first is shown" {
  grid = grid_of([[50, 2], [60, 30]])
  expect keeping(grid, [(0, 0), (0, 2)]) == ".sc .cc ..."
  expect keeping(grid, [(0, 2), (0, 0)]) == "cs. cc. ..."
}

test "a kept cell is cover only if no cover shows it and those kept before it" (seed: u64) {
  set_time_limit(120s)
  table = kept_table(seed)
  var free = nonzero_in(table.grid)
  for spot in table.kept {
    if table.mark_at(spot) == :shown { free.retain(other => other != spot) }
    if table.mark_at(spot) != :cover { continue }
    loose = table.hidden_spots().filter(other => table.grid.sums_at(other).is_empty())
    expect can_cover_with(table, Set.of(free + loose))
    expect not can_cover_with(table, Set.of(free.filter(other => other != spot) + loose))
  }
}

test "cover that has moved off a kept cell still spares totals, and then subtotals" (seed: u64) {
  set_time_limit(120s)
  table = kept_table(seed)
  usual = protect(table.grid, table.threshold, hidden_by_hand(table))
  if table.kept.any(spot => usual.mark_at(spot) == :cover) {
    expect_sparing(table)
  } else {
    expect table.marks == usual.marks
  }
}

test "keeping another cell never hides one that was kept and shown" (seed: u64) {
  set_time_limit(120s)
  table = kept_table(seed, longest: 4)
  for spot in table.hidden_spots() {
    after = also_keeping(table, spot)
    expect table.kept.all(kept => after.mark_at(kept) == table.mark_at(kept))
  }
}

test "even with every cell kept, no small count is shown or left alone" (
  drawn: Drawn,
  threshold: Length,
) {
  grid = drawn.grid()
  table = protect(grid, threshold, kept: Set.of(nonzero_in(grid)))
  for sum in plain_sums(grid) {
    shown = sum.filter(spot => table.mark_at(spot) == :shown)
    expect shown.size != sum.size - 1
    expect shown.all(spot => not (0 < grid.count_at(spot) < threshold))
  }
}
