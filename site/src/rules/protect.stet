// Hides the small cells, and then the cells that would give them away.
import ./cover { best_cover, hides_none_spared, unspared_cover_is_left }
import ./grid { Grid, Spot, Sum, has_shape }
import ./marks {
  Mark, Marks, count_hidden, gives_away, has_no_cover, hides_a_pair, hides_no_zero, is_cover_for,
  is_covered, is_hidden, one_mark_changes,
}
import ./sparing { Outlooks, is_spared, leaves_enough, outlooks_for, shows_spared }

// The smallest number that may appear, apart from zero.
pub type Threshold = Int where it >= 1, "Enter a whole number, 1 or more."

pub type Protected {
  pub readonly grid: Grid,
  pub readonly threshold: Threshold,
  pub readonly marks: Marks,
  // The cells that someone chose to keep visible, even those that had to be hidden anyway.
  pub readonly kept: Set<Spot>,
}
  claim every spot in @kept { @grid.has(spot) }
  claim has_shape(@marks, @grid.rows, @grid.columns)
  claim every r, row in @marks {
    every c, mark in row { (mark == :small) == (0 < @grid.counts[r][c] < @threshold) }
  }
  claim hides_no_zero(@grid, @marks)
  claim is_covered(@grid, @marks)
  claim has_no_spare_cover(@grid, @marks)
  claim shows_all_it_can(@grid, @marks, @kept.keys())

// No other choice of cover shows more of the kept cells, without hiding one that this shows.
pub spec fn shows_all_it_can(grid: Grid, marks: Marks, kept: [Spot]) -> Bool {
  every other: Marks {
    if is_cover_for(grid, marks, other) and hides_no_more(other, marks, kept) {
      hides_no_more(marks, other, kept)
    }
  }
}

pub spec fn hides_no_more(marks: Marks, other: Marks, among: [Spot]) -> Bool {
  every spot in among {
    if is_hidden(marks, spot) { is_hidden(other, spot) }
  }
}

// Hiding everything would keep the other rules too, so this one keeps the table useful.
pub spec fn has_no_spare_cover(grid: Grid, marks: Marks) -> Bool {
  every r in 0..grid.rows.size() {
    every c in 0..grid.columns.size() { not is_spare(grid, marks, r, c) }
  }
}

// Cover is spare unless it's one of just two hidden cells in some sum.
pub spec fn is_spare(grid: Grid, marks: Marks, row: Int, column: Int) -> Bool {
  marks[row][column] == :cover and not any sum: Sum {
    count_hidden(grid, marks, sum) == 2 and grid.is_in(sum, Spot { row, column })
  }
}

pub fn Protected.mark_at(self, spot: Spot) -> Mark { @marks[spot.row][spot.column] }

pub fn Protected.marked(self, mark: Mark) -> Int {
  @marks.sum(row => row.count(other => other == mark))
}

pub fn Protected.hidden_count(self) -> Int { @marks.sum(row => row.count(mark => mark != :shown)) }

// The kept cells that had to be hidden anyway.
pub fn Protected.overruled(self) -> List<Spot> {
  claim every spot: Spot {
    result.has(spot) == (@kept.has(spot) and @marks[spot.row][spot.column] != :shown)
  }

  @kept.keys().filter(spot => @mark_at(spot) != :shown)
}

pub fn Protected.hidden_spots(self) -> List<Spot> {
  claim every spot: Spot {
    result.has(spot) == (@grid.has(spot) and @marks[spot.row][spot.column] != :shown)
  }

  claim result.size == @marks.sum(row => row.count(mark => mark != :shown))

  var spots = List<Spot>()
  for row, row_marks in @marks {
    for column, mark in row_marks {
      if mark != :shown { spots.push(Spot { row, column }) }
    }
  }

  spots
}

// Where the kept cells can't all be shown, the earlier ones win.
pub fn protect(
  take grid: Grid,
  threshold: Threshold,
  by_hand: Set<Spot> = Set(),
  kept: Set<Spot> = Set(),
) -> Protected {
  require every spot in kept { grid.has(spot) }
  claim identical(result.grid, old grid) and result.threshold == threshold
  claim identical(result.kept, kept)
  claim every row, marks in result.marks {
    every column, mark in marks {
      (mark == :by_hand)
        == (by_hand.has(Spot { row, column })
          and mark != :small
          and result.grid.counts[row][column] != 0)
    }
  }

  claim terminates

  // Cover only moves if it has to, since a reader with two versions can put them together.
  first = first_marks(grid, threshold, by_hand)
  usual = with_cover(grid, first, [])
  is_in_the_way = kept.any(spot => usual[spot.row][spot.column] == :cover)
  marks = if is_in_the_way { with_cover(grid, first, kept.keys()) } else { usual }
  Protected { grid, threshold, marks, kept }
}

fn with_cover(grid: Grid, first: Marks, kept: [Spot]) -> Marks {
  proved require has_shape(first, grid.rows, grid.columns) and hides_no_zero(grid, first)
  proved require has_no_cover(first) and every spot in kept { grid.has(spot) }
  claim has_shape(result, grid.rows, grid.columns) and differ_only_in_cover(first, result)
  claim is_covered(grid, result)
    and has_no_spare_cover(grid, result)
    and hides_no_zero(grid, result)
  claim shows_all_it_can(grid, result, kept)
  claim terminates

  outlooks = outlooks_for(grid, first, kept)
  var marks = first
  add_cover(grid, edit marks, outlooks)
  drop_spare_cover(grid, edit marks)

  // So a kept cell is hidden only if it couldn't be spared.
  prove shows_spared(marks, kept, outlooks)
  marks
}

fn first_marks(grid: Grid, threshold: Threshold, by_hand: Set<Spot>) -> Marks {
  List.filled_by(
    grid.rows.size(),
    row => List.filled_by(
      grid.columns.size(),
      column => first_mark(grid.counts[row][column], threshold, by_hand.has(Spot { row, column })),
    ),
  )
}

fn first_mark(count: Int, threshold: Threshold, is_chosen: Bool) -> Mark {
  if 0 < count < threshold { return :small }
  if is_chosen and count != 0 { :by_hand } else { :shown }
}

spec fn differ_only_in_cover(before: Marks, after: Marks) -> Bool {
  every r, row in before {
    every c, mark in row {
      if mark is :shown | :cover { after[r][c] is :shown | :cover } else { after[r][c] == mark }
    }
  }
}

// Cover in one sum can leave a lone cell in another that it's in, so those are looked at again. The
// totals go first, since the cover for one can often serve its own line too.
fn add_cover(grid: Grid, edit marks: Marks, outlooks: Outlooks) {
  proved require has_shape(marks, grid.rows, grid.columns) and hides_no_zero(grid, marks)
  proved require has_shape(outlooks, grid.rows, grid.columns)
  claim has_shape(marks, grid.rows, grid.columns) and differ_only_in_cover(old marks, marks)
  claim is_covered(grid, marks) and hides_no_zero(grid, marks)
  claim if leaves_enough(grid, old marks, outlooks) { hides_none_spared(marks, outlooks) }
  claim never panics
  claim terminates

  var waiting = Set.of(grid.sums())
  while not waiting.is_empty() {
    decreases (marks.sum(row => row.count(mark => mark == :shown)), waiting.size)
    invariant has_shape(marks, grid.rows, grid.columns) and differ_only_in_cover(old marks, marks)
    invariant hides_no_zero(grid, marks)
    invariant if leaves_enough(grid, old marks, outlooks) { hides_none_spared(marks, outlooks) }
    invariant every sum: Sum { waiting.has(sum) or count_hidden(grid, marks, sum) != 1 }

    sum = copy waiting.key_at(waiting.size - 1)
    _ = waiting.swap_remove(sum)
    if not gives_away(grid, marks, sum) { continue }
    spot = best_cover(grid, marks, outlooks, sum)
    proof unspared_cover_is_left(grid, old marks, marks, outlooks, sum)
    spec before = marks
    marks[spot.row][spot.column] = :cover
    proof one_mark_changes(grid, before, marks, spot)
    waiting.extend(grid.sums_at(spot))
  }
}

// Later cover can make earlier cover needless.
fn drop_spare_cover(grid: Grid, edit marks: Marks) {
  proved require has_shape(marks, grid.rows, grid.columns) and is_covered(grid, marks)
  proved require hides_no_zero(grid, marks)
  claim has_shape(marks, grid.rows, grid.columns) and differ_only_in_cover(old marks, marks)
  claim is_covered(grid, marks) and has_no_spare_cover(grid, marks) and hides_no_zero(grid, marks)
  claim every spot: Spot {
    if is_hidden(marks, spot) { is_hidden(old marks, spot) }
  }

  for row in 0..grid.rows.size() {
    invariant has_shape(marks, grid.rows, grid.columns) and differ_only_in_cover(old marks, marks)
    invariant is_covered(grid, marks) and hides_no_zero(grid, marks)
    invariant every r in 0..row {
      every c in 0..grid.columns.size() { not is_spare(grid, marks, r, c) }
    }

    for column in 0..grid.columns.size() {
      invariant has_shape(marks, grid.rows, grid.columns) and differ_only_in_cover(old marks, marks)
      invariant is_covered(grid, marks) and hides_no_zero(grid, marks)
      invariant every r in 0..row {
        every c in 0..grid.columns.size() { not is_spare(grid, marks, r, c) }
      }

      invariant every c in 0..column { not is_spare(grid, marks, row, c) }

      if marks[row][column] == :cover and not is_needed(grid, marks, Spot { row, column }) {
        spec before = marks
        marks[row][column] = :shown
        proof one_mark_changes(grid, before, marks, Spot { row, column })
      }
    }
  }
}

// Whether showing this hidden cell would leave another alone in a sum.
fn is_needed(grid: Grid, marks: Marks, spot: Spot) -> Bool {
  proved require has_shape(marks, grid.rows, grid.columns) and grid.has(spot)
  claim result == any sum: Sum {
    count_hidden(grid, marks, sum) == 2 and grid.is_in(sum, spot)
  }

  grid.sums_at(spot).any(sum => hides_a_pair(grid, marks, sum))
}
