// Every choice that turns the pasted counts into a table. It holds no counts.
import ./grouping { Grouping }
import ./protect { Threshold }
import ./tally { Totals }

pub type Side = rows | columns

pub data Recipe {
  rows: Grouping = Grouping {},
  columns: Grouping = Grouping {},
  threshold: Threshold = 5,
  totals: Totals = Totals {},
}

pub fn Recipe.grouping(self, side: Side) -> edit Grouping {
  if side == :rows { @rows } else { @columns }
}
