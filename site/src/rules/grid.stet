// A table of counts. Its totals and subtotals are cells like any other, since they can be too small
// to print as well, and can be given away by the cells beside them.
import json { Json }
import ./axis { Axis, Slot }

pub data Spot { row: Int, column: Int }

pub type Grid {
  pub readonly rows: Axis,
  pub readonly columns: Axis,
  pub readonly counts: List<List<Int>>,
}
  claim has_shape(@counts, @rows, @columns)
  claim adds_up(@counts, @rows, @columns)

pub spec fn has_shape<T>(cells: [List<T>], rows: Axis, columns: Axis) -> Bool {
  cells.size == rows.size() and every row in cells { row.size == columns.size() }
}

// No count is negative, and each subtotal and total is the sum of its parts.
pub spec fn adds_up(counts: [List<Int>], rows: Axis, columns: Axis) -> Bool {
  every r, row in counts {
    every c, count in row {
      count >= 0
        and (columns.is_category(c) or count == columns.parts[c].sum(at => row[at]))
        and (rows.is_category(r) or count == rows.parts[r].sum(at => counts[at][c]))
    }
  }
}

pub fn Grid.new(take rows: Axis, take columns: Axis, take counts: List<List<Int>>) -> Grid {
  proved require has_shape(counts, rows, columns) and adds_up(counts, rows, columns)

  Grid { rows, columns, counts }
}

pub fn Grid.count_at(self, spot: Spot) -> Int { @counts[spot.row][spot.column] }

pub fn Grid.has_groups(self) -> Bool { @rows.has_groups() or @columns.has_groups() }

pub fn Grid.has(self, spot: Spot) -> Bool {
  0 <= spot.row < @rows.size() and 0 <= spot.column < @columns.size()
}

// A whole row or column. The subtotals and the totals make lines too.
pub type Line = row(Int) | column(Int)

pub fn Line.spot(self, at: Int) -> Spot {
  match self {
    :row(row) => Spot { row, column: at }
    :column(column) => Spot { row: at, column }
  }
}

pub fn Spot.lines(self) -> List<Line> { [:row(@row), :column(@column)] }

// The side that has a slot for each cell of the line.
pub fn Grid.along(self, line: Line) -> read Axis {
  if line is :row(_) { @columns } else { @rows }
}

pub fn Grid.spots_in(self, line: Line) -> List<Spot> {
  List.filled_by(@along(line).size(), at => line.spot(at))
}

// The subtotal or the total at `end` of a line, with the cells that add up to it.
pub data Sum { line: Line, end: Int }

pub fn Sum.end_spot(self) -> Spot { @line.spot(@end) }

pub fn Grid.has_sum(self, sum: Sum) -> Bool {
  @has(sum.end_spot()) and not @along(sum.line).is_category(sum.end)
}

// Whether the cell is the sum's end, or one of its parts.
pub spec fn Grid.is_in(self, sum: Sum, spot: Spot) -> Bool {
  @has_sum(sum) and match sum.line {
    :row(row) =>
      spot.row == row and (spot.column == sum.end or @columns.parts[sum.end].has(spot.column))
    :column(column) =>
      spot.column == column and (spot.row == sum.end or @rows.parts[sum.end].has(spot.row))
  }
}

pub fn Grid.spots_of(self, sum: Sum) -> List<Spot> {
  require @has_sum(sum)
  claim every spot: Spot { result.has(spot) == @is_in(sum, spot) }
  claim every spot in result { @has(spot) }
  claim never panics

  @along(sum.line).sum_at(sum.end).map(at => sum.line.spot(at))
}

// Those of the rows, and then those of the columns.
pub fn Grid.sums(self) -> List<Sum> {
  claim every sum: Sum { result.has(sum) == @has_sum(sum) }
  claim never panics

  (across, down) = (@columns.sums(), @rows.sums())
  var sums = List<Sum>()
  for row in 0..@rows.size() {
    invariant every sum: Sum {
      sums.has(sum) == (@has_sum(sum) and sum.line is :row(r) and r < row)
    }

    sums += across.map(end => Sum { line: :row(row), end })
  }

  for column in 0..@columns.size() {
    invariant every sum: Sum {
      sums.has(sum) == (@has_sum(sum) and if sum.line is :column(c) { c < column })
    }

    sums += down.map(end => Sum { line: :column(column), end })
  }

  sums
}

// The sums that a cell is in, as their end or as a part. There are up to two in each of its lines.
pub fn Grid.sums_at(self, spot: Spot) -> List<Sum> {
  require @has(spot)
  claim every sum: Sum { result.has(sum) == @is_in(sum, spot) }
  claim never panics

  @columns.sums_with(spot.column).map(end => Sum { line: :row(spot.row), end })
    + @rows.sums_with(spot.row).map(end => Sum { line: :column(spot.column), end })
}

pub fn Grid.name_of(self, spot: Spot) -> Text {
  "{@rows.heading(spot.row)} / {@columns.heading(spot.column)}"
}

// A cell by its names, which finds it again after rows or columns have moved. On each side it names
// a category, or a group for its subtotal, or neither for the total.
pub data Place { row: Text?, column: Text?, row_group: Text? = none, column_group: Text? = none }
  where (row is none or row_group is none) and (column is none or column_group is none)

pub Place is Json

pub fn Place.new(down: Slot, across: Slot) -> Place {
  claim result.down() == down and result.across() == across

  var place = Place { row: none, column: none }
  if down is :category(name) { place.row = name }
  if down is :subtotal(group) { place.row_group = group }
  if across is :category(name) { place.column = name }
  if across is :subtotal(group) { place.column_group = group }
  place
}

pub fn Place.down(self) -> Slot { slot_for(@row, @row_group) }

pub fn Place.across(self) -> Slot { slot_for(@column, @column_group) }

fn slot_for(category: Text?, group: Text?) -> Slot {
  if category is some(name) { return :category(name) }
  if group is some(name) { :subtotal(name) } else { :total }
}

pub fn Grid.place_of(self, spot: Spot) -> Place {
  Place(@rows.slots[spot.row], @columns.slots[spot.column])
}

pub fn Grid.find(self, place: Place) -> Spot? {
  Spot { row: try @rows.find(place.down()), column: try @columns.find(place.across()) }
}
