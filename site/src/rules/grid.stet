// A table of counts. Its totals and subtotals are cells like any other, since they can be too small
// to print as well, and can be given away by the cells beside them.
import json { Json }
import ./axis { Axis, Slot }

pub data Spot { row: Int, column: Int }

pub type Grid {
  pub readonly rows: Axis,
  pub readonly columns: Axis,
  pub readonly counts: List<List<Int>>,
}
  claim has_shape(@counts, @rows, @columns)
  claim adds_up(@counts, @rows, @columns)

pub spec fn has_shape<T>(cells: [List<T>], rows: Axis, columns: Axis) -> Bool {
  cells.size == rows.size() and every row in cells { row.size == columns.size() }
}

// No count is negative, and each subtotal and total is the sum of its parts.
pub spec fn adds_up(counts: [List<Int>], rows: Axis, columns: Axis) -> Bool {
  every r, row in counts {
    every c, count in row {
      count >= 0
        and (columns.is_category(c) or count == columns.parts[c].sum(at => row[at]))
        and (rows.is_category(r) or count == rows.parts[r].sum(at => counts[at][c]))
    }
  }
}

pub fn Grid.new(take rows: Axis, take columns: Axis, take counts: List<List<Int>>) -> Grid {
  proved require has_shape(counts, rows, columns) and adds_up(counts, rows, columns)

  Grid { rows, columns, counts }
}

pub fn Grid.count_at(self, spot: Spot) -> Int { @counts[spot.row][spot.column] }

pub fn Grid.has(self, spot: Spot) -> Bool {
  0 <= spot.row < @rows.size() and 0 <= spot.column < @columns.size()
}

// A whole row or column, with its total. The totals themselves are lines too, which add up to the
// grand total.
pub type Line = row(Int) | column(Int)

pub fn Line.spot(self, at: Int) -> Spot {
  match self {
    :row(row) => Spot { row, column: at }
    :column(column) => Spot { row: at, column }
  }
}

pub fn Spot.lines(self) -> List<Line> { [:row(@row), :column(@column)] }

pub fn Grid.length(self, line: Line) -> Int {
  if line is :row(_) { @columns.size() } else { @rows.size() }
}

// Whether this is one of the table's lines, and ends in a total.
pub fn Grid.has_total(self, line: Line) -> Bool {
  match line {
    :row(row) => 0 <= row < @rows.size() and @columns.has_total
    :column(column) => 0 <= column < @columns.size() and @rows.has_total
  }
}

pub fn Grid.spots_in(self, line: Line) -> List<Spot> {
  List.filled_by(@length(line), at => line.spot(at))
}

pub fn Grid.name_of(self, spot: Spot) -> Text {
  "{@rows.heading(spot.row)} / {@columns.heading(spot.column)}"
}

// A cell by its names, which finds it again after rows or columns have moved. On each side it names
// a category, or a group for its subtotal, or neither for the total.
pub data Place { row: Text?, column: Text?, row_group: Text? = none, column_group: Text? = none }
  where (row is none or row_group is none) and (column is none or column_group is none)

pub Place is Json

pub fn Place.new(down: Slot, across: Slot) -> Place {
  claim result.down() == down and result.across() == across

  var place = Place { row: none, column: none }
  if down is :category(name) { place.row = name }
  if down is :subtotal(group) { place.row_group = group }
  if across is :category(name) { place.column = name }
  if across is :subtotal(group) { place.column_group = group }
  place
}

pub fn Place.down(self) -> Slot { slot_for(@row, @row_group) }

pub fn Place.across(self) -> Slot { slot_for(@column, @column_group) }

fn slot_for(category: Text?, group: Text?) -> Slot {
  if category is some(name) { return :category(name) }
  if group is some(name) { :subtotal(name) } else { :total }
}

pub fn Grid.place_of(self, spot: Spot) -> Place {
  Place(@rows.slots[spot.row], @columns.slots[spot.column])
}

pub fn Grid.find(self, place: Place) -> Spot? {
  Spot { row: try @rows.find(place.down()), column: try @columns.find(place.across()) }
}
