// A Desk stands in for the page, so that the rules' tests can take it through generated runs of
// choices about the rows, with new counts in between. There are few names, so that labels,
// spellings and bands often clash. The tests are beside the rules that they check.
import csv
import ./bands {
  Category, categories_of, problem_with_band, problem_with_merge, problem_with_split, with_band,
  with_true_names,
}
import ./grid { Place }
import ./groups { dissolve, problem_with_group, rename_group, with_true_groups }
import ./label_choices { leave_label_out, relabel, restore }
import ./labels { Label, labels_of }
import ./missing { find_missing, forget }
import ./pipeline { run }
import ./reading { Reading }
import ./recipe { Recipe, Wish }
import ./spellings { note_own_spellings }
import ./tables { audit_sheet }
import ./tally { Entry }
import ./wishes { hide, keep }

pub const all_spellings: List<Text> = ["North", "East", "South", "20-24", "25-29", "20 to 29"]
pub const all_names: List<Text> = all_spellings + ["Moor", "Upland", "North + East"]

pub const regions: List<Text> = ["Upland", "Lowland", "North"]

// A choice among whatever the page lists at the time.
pub type Pick = Int where 0 <= it < 360

pub fn picked<T: Copy>(listed: [T], pick: Pick) -> T? {
  if listed.is_empty() { none } else { listed[pick % listed.size] }
}

pub type Step =
  | paste(lacks: [Pick; 3])
  | rename(label: Pick, name: Pick)
  | leave_out(label: Pick)
  | restore(spelling: Pick)
  | merge(first: Pick, second: Pick, typed: Pick?)
  | split(band: Pick)
  | hide(row: Pick)
  | keep(row: Pick)
  | forget(label: Pick)
  | move(category: Pick, group: Pick?)
  | rename_group(group: Pick, name: Pick)
  | dissolve(group: Pick)

pub type Steps = [Step; 80]

// `typed` has the names that were typed for bands.
pub data Desk {
  pasted: List<Text> = all_spellings,
  recipe: Recipe = Recipe {},
  typed: List<Text> = [],
}

// Takes a step as the page does, if the page would offer it.
pub fn Desk.apply(edit self, step: Step) {
  entries = @entries()
  match step {
    :paste(lacks) =>
      @pasted = all_spellings.filter(row => lacks.all(pick => picked(all_names, pick) != row))
    :rename(pick, name) => if picked(@labels(), pick) is some(label) {
      _ = relabel(edit @recipe, entries, :rows, label.name, all_names[name % all_names.size])
    }
    :leave_out(pick) => if picked(@labels(), pick) is some(label) {
      leave_label_out(edit @recipe, entries, :rows, label.name)
    }
    :restore(pick) => if picked(@changed_spellings(), pick) is some(spelling) {
      _ = restore(edit @recipe, entries, :rows, spelling)
    }
    :merge(first, second, typed) => @merge(first, second, typed)
    :split(pick) => if picked(@categories(), pick) is some(band)
        and problem_with_split(@recipe.rows, band) is none {
      @recipe.rows.membership().split(band.name)
    }
    :forget(pick) => if picked(find_missing(@recipe, entries, :rows), pick) is some(gone) {
      forget(edit @recipe, :rows, Set.of([gone.label]))
    }
    :hide(pick) => if picked(@categories(), pick) is some(row) {
      hide(edit @recipe, entries, Place { row: row.name, column: "Nurse" })
    }
    :keep(pick) => if picked(@categories(), pick) is some(row) and not @hides_by_hand(row) {
      keep(edit @recipe, entries, Place { row: row.name, column: "Nurse" })
    }
    :move(pick, group) => if picked(@categories(), pick) is some(row) {
      @recipe.rows.membership().move(row.labels, group.map(at => regions[at % regions.size]))
    }
    :rename_group(pick, name) => if picked(@groups(), pick) is some(group) {
      region = regions[name % regions.size]
      if problem_with_group(region, @recipe.rows.membership().group_names()) is none {
        rename_group(edit @recipe, :rows, group, region)
      }
    }
    :dissolve(pick) => if picked(@groups(), pick) is some(group) {
      dissolve(edit @recipe, :rows, group)
    }
  }

  @catch_up()
}

fn Desk.merge(edit self, first: Pick, second: Pick, typed: Pick?) {
  all = @categories()
  parts = all.filter(part => part == picked(all, first) or part == picked(all, second))
  if parts.size < 2 { return }
  name: Text = if typed is some(pick) { all_names[pick % all_names.size] } else { "" }
  others = all.filter(other => not parts.has(other))
  if typed is not none and problem_with_band(name, others) is not none { return }
  if problem_with_merge(@recipe.rows, parts, name) is not none { return }
  @recipe = with_band(@recipe, @entries(), :rows, parts, name)
  if typed is not none { @typed.push(name) }
}

// Gives another name to the label that has this spelling, unless it's left out.
pub fn Desk.rename(edit self, spelling: Str, name: Str) {
  label = @recipe.rows.label_of(spelling) else return
  entries = @entries()
  expect relabel(edit @recipe, entries, :rows, label, name)
  @catch_up()
}

pub fn Desk.restore(edit self, spelling: Str) {
  entries = @entries()
  _ = restore(edit @recipe, entries, :rows, spelling)
  @catch_up()
}

pub fn Desk.catch_up(edit self) {
  note_own_spellings(edit @recipe, @entries())
  @recipe = with_true_groups(with_true_names(@recipe, @entries()), @entries())
}

// What the page lists to choose from.

pub fn Desk.entries(self) -> List<Entry> {
  @pasted.map(row => Entry { row, column: "Nurse", count: 10 })
}

pub fn Desk.labels(self) -> List<Label> { labels_of(@entries(), @recipe, :rows) }

pub fn Desk.categories(self) -> List<Category> { categories_of(@labels(), @recipe.rows) }

pub fn Desk.groups(self) -> List<Text> { @recipe.rows.membership().group_names().sorted() }

pub fn Desk.changed_spellings(self) -> List<Text> {
  @pasted.filter(spelling => @recipe.rows.label_of(spelling) != spelling)
}

// What can be chosen for the label that has this spelling, or for its row.
pub fn Desk.choices_for(self, spelling: Text, name: Pick) -> List<Step> {
  labels = @labels()
  label = labels.find_where(one => one.spellings.has(spelling)) else panic("it's in the table")
  row = @categories().find_where(one => one.labels.has(labels[label].name)) else panic("so is this")
  [:leave_out(label), :rename(label, name), :hide(row), :keep(row)]
}

// What has become of the counts.

// The spellings whose counts are added up in each row of the table.
pub fn Desk.rows(self) -> List<List<Text>> {
  var rows = Map<Text, List<Text>>()
  for spelling in @pasted {
    rows.get_or_insert(@recipe.rows.category_of(spelling) else continue, []).push(spelling)
  }

  rows.values()
}

// The labels that a row would be made of, if the counts had every label that its band lists.
pub fn Desk.labels_in(self, row: Str) -> Set<Text> {
  grouping = @recipe.rows
  var labels = Set<Text>()
  for spelling in all_spellings {
    label = grouping.label_of(spelling) else continue
    is_expected = @pasted.has(spelling) or grouping.membership().bands.has(label)
    if is_expected and grouping.category_of(spelling) == row { _ = labels.add(label) }
  }

  labels
}

// The group that a pasted spelling is counted in by the table.
pub fn Desk.group_of(self, spelling: Str) -> Text? {
  try @recipe.rows.groups_of_categories().get(try @recipe.rows.category_of(spelling))
}

// Whether this is a label of these counts, or one that a band or a group would take in from others.
pub fn Desk.has_label(self, name: Str) -> Bool {
  grouping = @recipe.rows
  @labels().any(label => label.name == name)
    or ((grouping.membership().bands.has(name) or grouping.membership().groups.has(name))
      and all_names.any(spelling => grouping.label_of(spelling) == name))
}

pub fn Desk.is_free(self, name: Str) -> Bool {
  not @recipe.rows.labels_mapped_to().has(name) and not @recipe.rows.membership().has_band(name)
}

// The labels that the audit sheet calls missing, unless there's no table.
pub fn Desk.told_missing(self) -> List<Text>? {
  reading = Reading { entries: @entries() }
  sheet = audit_sheet(reading, @recipe, run(reading, @recipe) catch _ { return none })
  lines = csv.rows(sheet, ',').filter(line => line is ["Missing label", "Rows", ..])
  lines.map(line => line[2])
}

// The labels that have a cell hidden by hand.
pub fn Desk.hidden_labels(self) -> List<Text> {
  @recipe.by_hand.filter_map(place => @recipe.rows.label_of(try place.row))
}

fn Desk.kept_labels(self) -> List<Text> {
  @recipe.kept.filter_map(place => @recipe.rows.label_of(try place.row))
}

pub fn Desk.has_chosen_cell(self, label: Text) -> Bool {
  @hidden_labels().has(label) or @kept_labels().has(label)
}

fn Desk.hides_by_hand(self, row: Category) -> Bool {
  @hidden_labels().any(label => @recipe.rows.membership().category_of_label(label) == row.name)
}

pub fn Desk.hides(self, spelling: Str) -> Bool {
  row = @recipe.rows.category_of(spelling) else return true
  table = (run(Reading { entries: @entries() }, @recipe) catch _ { return false }).published
  table.cells[table.rows.find(:category(row)) else return false][0] is none
}

// The spellings whose row has its cell hidden by hand, and those whose row has it kept.
pub fn Desk.marked(self) -> (List<Text>, List<Text>) {
  table = (run(Reading { entries: @entries() }, @recipe) catch _ { return ([], []) }).table
  var hidden = List<Text>(), kept = List<Text>()
  for spelling in @pasted {
    row = @recipe.rows.category_of(spelling) else continue
    spot = table.grid.find(Place { row, column: "Nurse" }) else panic("it's in the table")
    if table.mark_at(spot) == :by_hand { hidden.push(spelling) }
    if table.kept.has(spot) { kept.push(spelling) }
  }

  (hidden, kept)
}

// Where the counts are: in which rows and groups, and whether they're hidden by hand or kept.
pub fn Desk.places(self) -> (List<List<Text>>, List<Text?>, (List<Text>, List<Text>)) {
  (@rows(), @pasted.map(spelling => @group_of(spelling)), @marked())
}
