// What the officer has pasted and chosen, and the table that follows from it. It's all held in
// memory only, since raw counts shouldn't be left behind in a browser.
import extra/undo
import ./rules/bands { with_true_names }
import ./rules/grid { Grid, Spot }
import ./rules/groups { with_true_groups }
import ./rules/label_choices
import ./rules/labels { Label, labels_of }
import ./rules/leaks { find_leaks }
import ./rules/missing { Missing, find_missing }
import ./rules/pasted { Layout, first_line, tidy }
import ./rules/pipeline { Obstacle, Outcome }
import ./rules/reading { Reading, read_counts }
import ./rules/recipe { Recipe, Side, Wish }
import ./rules/spellings { note_own_spellings }
import ./rules/strays { Stray, find_strays }
import ./rules/wishes

const example: Str = embed "example.csv"

data Document {
  text: Text,
  layout: Layout? = none,
  confirmed: Set<Text> = Set(),
  title: Text = "",
  recipe: Recipe = Recipe {},
}

var document = Document { text: example }
var history = undo.History<Document>.new(max_steps: 100)

// The field that the last change was typed in, if it was typed.
type Field = counts | title
var typing_in: Field? = none

pub live text = @document.text
live layout = @document.layout
live confirmed = @document.confirmed
pub live typed_title = @document.title
pub live title = if @typed_title.is_blank() { @reading.title() } else { tidy(@typed_title) }
pub live is_example = @text == example
pub live can_undo = @history.can_undo()
pub live can_redo = @history.can_redo()
live as_pasted = Reading { ..read_counts(@text, @layout), confirmed: @confirmed }
live is_swapped = @document.recipe.is_swapped
pub live reading = if @is_swapped { @as_pasted.swapped() } else { @as_pasted }

// The names and groups are derived here, so that no change to the choices or the counts can leave
// one behind.
pub live recipe =
  with_true_groups(with_true_names(@document.recipe, @reading.entries), @reading.entries)

pub live attempt = attempt_with(@recipe)

pub live leaking: List<Spot> = if @attempt is :ready(outcome) {
  find_leaks(outcome.table)
} else {
  []
}

live labels_by_side = Side.all.map(side => labels_of(@reading.entries, @recipe, side))

pub live strays: List<(Side, Stray)> = Side.all.flat_map(
  side => find_strays(labels_on(side), @recipe.grouping(side)).map(stray => (side, stray))
)

// Until every line is read, there's no telling which labels the counts have.
pub live missing_labels: List<Missing> = if @reading.entries.is_empty()
    or not @reading.problems.is_empty() {
  []
} else {
  Side.all.flat_map(side => find_missing(@recipe, @reading.entries, side))
}

pub fn labels_on(side: Side) -> List<Label> { @labels_by_side[Int(side)] }

pub type Attempt = ready(Outcome) | blocked(Obstacle)

pub fn attempt_with(choices: Recipe) -> Attempt {
  :ready(pipeline.run(@reading, choices) catch obstacle { return :blocked(obstacle) })
}

// Every change comes through here. A run of typing in one field is a single step to undo. An edit
// that wipes text out begins another, or that text would be in neither Undo nor Redo.
fn move_to(take next: Document, field: Field? = none) {
  if next == @document { return }
  is_wiped = wipes_out(@document.text, next.text) or wipes_out(@document.title, next.title)
  if field is none or field != @typing_in or is_wiped { @history.record(@document) }
  @typing_in = field
  @document = next
  entries = @reading.entries
  note_own_spellings(edit @document.recipe, entries)
}

// Whether an edit removes more than one character.
fn wipes_out(before: Str, after: Str) -> Bool {
  shorter = min(before.size, after.size)
  var head = 0, tail = 0
  while head < shorter and before[head] == after[head] { head += 1 }
  while head + tail < shorter and before[before.size - 1 - tail] == after[after.size - 1 - tail] {
    tail += 1
  }

  before.bytes[head..before.size - tail].count(byte => starts_a_character(byte)) > 1
}

fn starts_a_character(byte: u8) -> Bool { byte & 0xc0 != 0x80 }

expect not wipes_out("Åre,12", each("Åre,12", "re,12", "Äre,12", "Åre,1", "Åre,Nurse,12"))
expect wipes_out("Åre,12", each("", "Åre,", "Åre,34", "e,12"))

pub fn change(alter: fn(edit Recipe)) {
  var next = copy @recipe
  alter(edit next)
  if next != @recipe { move_to(Document { ..@document, recipe: next }) }
}

pub fn go_back() {
  @typing_in = none
  @history.undo(edit @document)
}

pub fn go_forward() {
  @typing_in = none
  @history.redo(edit @document)
}

// What someone has said about how to read the counts only holds while the first line is the same.
pub fn type_counts(typed: Str) {
  var next = Document { ..@document, text: typed }
  if first_line(typed) != first_line(@text) {
    next.layout = none
    next.confirmed = Set()
  }

  move_to(next, :counts)
}

pub fn type_title(typed: Str) { move_to(Document { ..@document, title: typed }, :title) }

// The recipe stays, so that it can be used on the next period's counts.
pub fn replace_counts(counts: Str) { move_to(Document { text: counts, recipe: @recipe }) }

pub fn set_layout(chosen: Layout) {
  move_to(Document { ..@document, layout: chosen, confirmed: Set() })
}

// This fixes the layout too, since another would take other numbers for labels.
pub fn confirm_labels(headings: [Text]) {
  var next = Document { ..@document, layout: @reading.layout }
  for heading in headings { _ = next.confirmed.add(heading) }
  move_to(next)
}

pub fn start_afresh() { move_to(Document { text: "" }) }

pub fn load_example() { move_to(Document { text: example }) }

// Returns false if the name is taken.
pub fn relabel(side: Side, label: Label, name: Str) -> Bool {
  entries = @reading.entries
  var is_done = false
  change(next => is_done = label_choices.relabel(edit next, entries, side, label.name, name))
  is_done
}

pub fn accept_stray(side: Side, label: Label) {
  entries = @reading.entries
  change(next => label_choices.accept_stray(edit next, entries, side, label.name))
}

pub fn leave_out(side: Side, label: Label) {
  entries = @reading.entries
  change(next => label_choices.leave_label_out(edit next, entries, side, label.name))
}

// Returns false if the spelling's own name is taken.
pub fn restore(side: Side, spelling: Str) -> Bool {
  entries = @reading.entries
  var is_done = false
  change(next => is_done = label_choices.restore(edit next, entries, side, spelling))
  is_done
}

pub fn forget(forgotten: [Missing]) {
  change(
    next => for side in Side.all {
      on_side = forgotten.filter(one => one.side == side)
      missing.forget(edit next, side, Set.of(on_side.map(one => one.label)))
    }
  )
}

pub fn hide(table: Grid, spots: [Spot]) {
  entries = @reading.entries
  change(next => for spot in spots { wishes.hide(edit next, entries, table.place_of(spot)) })
}

pub fn keep(table: Grid, spot: Spot) {
  entries = @reading.entries
  change(next => wishes.keep(edit next, entries, table.place_of(spot)))
}

pub fn release(wish: Wish, table: Grid, spot: Spot) {
  entries = @reading.entries
  change(next => wishes.release(edit next, entries, wish, table.place_of(spot)))
}
