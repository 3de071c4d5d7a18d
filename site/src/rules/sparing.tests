import ./protect { Protected, protect }
import ./tables { grouped_grid, pattern, plain_sums, sparse_table }

test "a small subtotal is covered by an ungrouped cell, and not by another subtotal" {
  grid = grouped_grid([[10, 2], [40, 1], [50, 60], [70, 80], [500, 600]], rows: "AABB.")
  expect pattern(protect(grid, 5)) == "cs. cs. cs. ... ... ... cc. ..."
}

test "where a subtotal has to go, a total stays, and one rectangle is enough" {
  grid = grouped_grid([[30, 2, 9], [8, 60, 70], [50, 7, 40], [20, 90, 6]], rows: "ABCD")
  table = protect(grid, 5)
  expect table.hidden_count() == 8 and table.hidden_spots().all(spot => rank(grid, spot) < 2)
}

test "a larger cell is given up if the smaller would cost a subtotal two sums away" {
  grid = grouped_grid([[2, 6, 50], [70, 0, 80], [20, 30, 40]], rows: "AA.")
  expect pattern(protect(grid, 5)) == "s.c. c.c. .... .... ...."
}

// 2 for a total, 1 for a subtotal, and 0 for a plain cell.
fn rank(grid: Grid, spot: Spot) -> Int {
  if grid.rows.is_total(spot.row) or grid.columns.is_total(spot.column) { return 2 }
  Int(grid.rows.is_subtotal(spot.row) or grid.columns.is_subtotal(spot.column))
}

// Whether some of these cells would cover all that must be hidden. One that's alone in a sum can be
// in no such cover.
fn can_cover_with(table: Protected, take cells: Set<Spot>) -> Bool {
  sums = plain_sums(table.grid)
  while sums.first_where(sum => sum.count(spot => cells.has(spot)) == 1) is some(sum) {
    cells.retain(spot => not sum.has(spot))
  }

  table.hidden_spots().all(spot => table.mark_at(spot) == :cover or cells.has(spot))
}

test "no total or subtotal is cover if lesser cells could take its place" (seed: u64) {
  set_time_limit(120s)
  table = sparse_table(seed)
  grid = table.grid
  nonzero = plain_sums(grid).flatten().filter(spot => grid.count_at(spot) > 0)
  for cover in table.hidden_spots() {
    if table.mark_at(cover) != :cover or rank(grid, cover) == 0 { continue }
    lesser = nonzero.filter(spot => rank(grid, spot) < rank(grid, cover))
    others = table.hidden_spots().filter(spot => spot != cover)
    expect can_cover_with(table, Set.of(lesser + others + [cover]))
    expect not can_cover_with(table, Set.of(lesser + others))
  }
}
