// Which spellings there are. A choice has to reach all of a label's spellings, so besides those
// that are pasted, it goes by those that the recipe knows from other periods' counts.
import ./grouping { Fate, Grouping }
import ./meaning { is_mapped_to, is_recorded, is_spelling_of }
import ./recipe { Recipe, Side }
import ./tally { Entry, distinct }

pub spec fn is_pasted(entries: [Entry], side: Side, spelling: Text) -> Bool {
  any entry in entries {
    spelling == if side == :rows { entry.row } else { entry.column }
  }
}

pub fn spellings_of(entries: [Entry], side: Side) -> List<Text> {
  claim every spelling: Text { result.has(spelling) == is_pasted(entries, side, spelling) }

  distinct(entries.map(entry => side.spelling_in(entry)))
}

pub spec fn is_known(recipe: Recipe, entries: [Entry], side: Side, spelling: Text) -> Bool {
  is_pasted(entries, side, spelling)
    or is_recorded(recipe.grouping(side), spelling)
    or any place in recipe.by_hand + recipe.kept { side.spelling_at(place) == spelling }
}

pub fn known_spellings(recipe: Recipe, entries: [Entry], side: Side) -> List<Text> {
  claim every spelling: Text {
    result.has(spelling) == is_known(recipe, entries, side, spelling)
  }

  recorded = recorded_spellings(recipe.grouping(side))
  distinct(spellings_of(entries, side) + recorded + spellings_with_wishes(recipe, side))
}

fn recorded_spellings(grouping: Grouping) -> List<Text> {
  claim every spelling: Text { result.has(spelling) == is_recorded(grouping, spelling) }

  // So a choice about a band reaches each of its labels, whatever the counts have.
  claim every label, _ in grouping.membership().bands {
    result.has(label) or any spelling, fate in grouping.fates {
      result.has(spelling) and fate == Fate.counts_as(label)
    }
  }

  in_bands = grouping.membership().spellings_in_bands(grouping.labels_mapped_to())
  grouping.fates.keys() + grouping.own_spellings.keys() + in_bands
}

// The spellings on this side that have a cell hidden or kept.
pub fn spellings_with_wishes(recipe: Recipe, side: Side) -> List<Text> {
  claim every spelling: Text {
    result.has(spelling)
      == any place in recipe.by_hand + recipe.kept { side.spelling_at(place) == spelling }
  }

  recipe.by_hand.filter_map(place => side.spelling_at(place))
    + recipe.kept.filter_map(place => side.spelling_at(place))
}

pub fn spellings_of_label(recipe: Recipe, entries: [Entry], side: Side, label: Str) -> List<Text> {
  claim every spelling: Text {
    result.has(spelling)
      == (is_known(recipe, entries, side, spelling)
        and is_spelling_of(recipe.grouping(side), spelling, label))
  }

  known = known_spellings(recipe, entries, side)
  known.filter(spelling => recipe.grouping(side).label_of(spelling) == label)
}

// Later counts may have only a label's other spellings, and its own name would then pass for one
// that it got by renaming.
pub fn note_own_spellings(edit recipe: Recipe, entries: [Entry]) {
  claim identical(recipe, Recipe {
    ..old recipe,
    rows: Grouping { ..(old recipe).rows, own_spellings: recipe.rows.own_spellings },
    columns: Grouping { ..(old recipe).columns, own_spellings: recipe.columns.own_spellings },
  })

  claim every side: Side {
    every name: Text {
      recipe.grouping(side).own_spellings.has(name)
        == (is_mapped_to(recipe.grouping(side), name)
          and is_spelling_of(recipe.grouping(side), name, name)
          and (is_pasted(entries, side, name)
            or (old recipe).grouping(side).own_spellings.has(name)))
    }
  }

  recipe.rows.own_spellings = own_spellings_of(recipe.rows, entries, :rows)
  recipe.columns.own_spellings = own_spellings_of(recipe.columns, entries, :columns)
}

fn own_spellings_of(grouping: Grouping, entries: [Entry], side: Side) -> Set<Text> {
  claim every name: Text {
    result.has(name)
      == (is_mapped_to(grouping, name)
        and is_spelling_of(grouping, name, name)
        and (is_pasted(entries, side, name) or grouping.own_spellings.has(name)))
  }

  mapped_to = grouping.labels_mapped_to()
  if mapped_to.is_empty() { return Set() }
  seen = grouping.own_spellings.keys() + spellings_of(entries, side)
  Set.of(seen.filter(name => mapped_to.has(name) and grouping.label_of(name) == name))
}
