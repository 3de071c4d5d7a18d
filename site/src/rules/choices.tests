// Generated runs of choices about the rows, with new counts in between. There are few names, so
// that labels, spellings and bands often clash.
import csv
import ./audit { Audit }
import ./bands {
  Category, categories_of, problem_with_band, problem_with_merge, problem_with_split, with_band,
  with_true_names,
}
import ./grid { Place }
import ./groups { dissolve, problem_with_group, rename_group, with_true_groups }
import ./label_choices { leave_label_out, relabel, restore }
import ./labels { Label, labels_of }
import ./missing { find_missing, forget }
import ./pipeline { run }
import ./reading { Reading }
import ./recipe { Recipe, Wish }
import ./spellings { note_own_spellings }
import ./tally { Entry }
import ./wishes { hide, keep }

const all_spellings: List<Text> = ["North", "East", "South", "20-24", "25-29", "20 to 29"]
const names: List<Text> = all_spellings + ["Moor", "Upland", "North + East"]

const regions: List<Text> = ["Upland", "Lowland", "North"]

// A choice among whatever the page lists at the time.
type Pick = Int where 0 <= it < 360

fn picked<T: Copy>(listed: [T], pick: Pick) -> T? {
  if listed.is_empty() { none } else { listed[pick % listed.size] }
}

type Step =
  | paste(lacks: [Pick; 3])
  | rename(label: Pick, name: Pick)
  | leave_out(label: Pick)
  | restore(spelling: Pick)
  | merge(first: Pick, second: Pick, typed: Pick?)
  | split(band: Pick)
  | hide(row: Pick)
  | keep(row: Pick)
  | forget(label: Pick)
  | move(category: Pick, group: Pick?)
  | rename_group(group: Pick, name: Pick)
  | dissolve(group: Pick)

type Steps = [Step; 80]

data Desk { pasted: List<Text> = all_spellings, recipe: Recipe = Recipe {}, typed: List<Text> = [] }

fn Desk.entries(self) -> List<Entry> {
  @pasted.map(row => Entry { row, column: "Nurse", count: 10 })
}

fn Desk.labels(self) -> List<Label> { labels_of(@entries(), @recipe, :rows) }

fn Desk.categories(self) -> List<Category> { categories_of(@labels(), @recipe.rows) }

fn Desk.groups(self) -> List<Text> { @recipe.rows.membership.group_names().sorted() }

// Takes a step as the page does, if the page would offer it.
fn Desk.apply(edit self, step: Step) {
  entries = @entries()
  match step {
    :paste(lacks) =>
      @pasted = all_spellings.filter(row => lacks.all(pick => picked(names, pick) != row))
    :rename(pick, name) => if picked(@labels(), pick) is some(label) {
      _ = relabel(edit @recipe, entries, :rows, label.name, names[name % names.size])
    }
    :leave_out(pick) => if picked(@labels(), pick) is some(label) {
      leave_label_out(edit @recipe, entries, :rows, label.name)
    }
    :restore(pick) => if picked(@changed_spellings(), pick) is some(spelling) {
      _ = restore(edit @recipe, entries, :rows, spelling)
    }
    :merge(first, second, typed) => @merge(first, second, typed)
    :split(pick) => if picked(@categories(), pick) is some(band)
        and problem_with_split(@recipe.rows, band) is none {
      @recipe.rows.membership.split(band.name)
    }
    :forget(pick) => if picked(find_missing(@recipe, entries, :rows), pick) is some(gone) {
      forget(edit @recipe, :rows, Set.of([gone.label]))
    }
    :hide(pick) => if picked(@categories(), pick) is some(row) {
      hide(edit @recipe, entries, Place { row: row.name, column: "Nurse" })
    }
    :keep(pick) => if picked(@categories(), pick) is some(row) and not @hides_by_hand(row) {
      keep(edit @recipe, entries, Place { row: row.name, column: "Nurse" })
    }
    :move(pick, group) => if picked(@categories(), pick) is some(row) {
      @recipe.rows.membership.move(row.labels, group.map(at => regions[at % regions.size]))
    }
    :rename_group(pick, name) => if picked(@groups(), pick) is some(group) {
      region = regions[name % regions.size]
      if problem_with_group(region, @recipe.rows.membership.group_names()) is none {
        rename_group(edit @recipe, :rows, group, region)
      }
    }
    :dissolve(pick) => if picked(@groups(), pick) is some(group) {
      dissolve(edit @recipe, :rows, group)
    }
  }

  @catch_up()
}

fn Desk.catch_up(edit self) {
  note_own_spellings(edit @recipe, @entries())
  @recipe = with_true_groups(with_true_names(@recipe, @entries()), @entries())
}

fn Desk.hides_by_hand(self, row: Category) -> Bool {
  @hidden_labels().any(label => @recipe.rows.membership.category_of_label(label) == row.name)
}

fn Desk.changed_spellings(self) -> List<Text> {
  @pasted.filter(spelling => @recipe.rows.label_of(spelling) != spelling)
}

fn Desk.merge(edit self, first: Pick, second: Pick, typed: Pick?) {
  all = @categories()
  parts = all.filter(part => part == picked(all, first) or part == picked(all, second))
  if parts.size < 2 { return }
  name: Text = if typed is some(pick) { names[pick % names.size] } else { "" }
  others = all.filter(other => not parts.has(other))
  if typed is not none and problem_with_band(name, others) is not none { return }
  if problem_with_merge(@recipe.rows, parts, name) is not none { return }
  @recipe = with_band(@recipe, @entries(), :rows, parts, name)
  if typed is not none { @typed.push(name) }
}

// The spellings whose counts are added up in each row of the table.
fn Desk.rows(self) -> List<List<Text>> {
  var rows = Map<Text, List<Text>>()
  for spelling in @pasted {
    rows.get_or_insert(@recipe.rows.category_of(spelling) else continue, []).push(spelling)
  }

  rows.values()
}

// Whether this is a label of these counts, or one that a band or a group would take in from others.
fn Desk.has_label(self, name: Str) -> Bool {
  grouping = @recipe.rows
  @labels().any(label => label.name == name)
    or ((grouping.membership.bands.has(name) or grouping.membership.groups.has(name))
      and names.any(spelling => grouping.label_of(spelling) == name))
}

test "a new name for a label changes no count, whatever was chosen before" (steps: Steps) {
  var desk = Desk {}
  for step in steps {
    desk.apply(step)
    for label in 0..desk.labels().size {
      for at, name in names {
        if desk.has_label(name) or desk.has_chosen_cell(name) { continue }
        var renamed = copy desk
        renamed.apply(:rename(label, at))
        expect renamed.rows() == desk.rows()
      }
    }
  }
}

test "unmapping a spelling or bringing it back never adds it to a stranger" (steps: Steps) {
  var desk = Desk {}
  for step in steps {
    before = copy desk
    desk.apply(step)
    :restore(pick) = step else continue
    spelling = picked(before.changed_spellings(), pick) else continue
    if desk.recipe == before.recipe { continue }
    expect desk.labels().any(label => label.spellings == [spelling])
    if not desk.recipe.rows.membership.bands.has(spelling) { expect desk.rows().has([spelling]) }
  }
}

// What can be chosen for the label that has this spelling, or for its row.
fn Desk.choices_for(self, spelling: Text, name: Pick) -> List<Step> {
  labels = @labels()
  label = labels.find_where(one => one.spellings.has(spelling)) else panic("it's in the table")
  row = @categories().find_where(one => one.labels.has(labels[label].name)) else panic("so is this")
  [:leave_out(label), :rename(label, name), :hide(row), :keep(row)]
}

test "a choice comes to the same, whichever of a label's spellings the counts have" (
  steps: Steps,
  name: Pick,
) {
  var desk = Desk {}
  for step in steps {
    desk.apply(step)
    label = desk.labels().first_where(one => one.spellings.size > 1) else continue
    for spelling in label.spellings {
      pasted = desk.pasted.filter(other => other == spelling or not label.spellings.has(other))
      fewer = Desk { ..desk, pasted }
      for at, choice in desk.choices_for(spelling, name) {
        var usual = copy desk, later = copy fewer
        usual.apply(choice)
        later.apply(fewer.choices_for(spelling, name)[at])
        later.pasted = desk.pasted
        expect later.rows() == usual.rows()
        for wish in Wish.all {
          expect Set.of(later.recipe.cells(wish)) == Set.of(usual.recipe.cells(wish))
        }
      }
    }
  }
}

test "a name that a label only had for a time is free for another" (steps: Steps, pick: Pick) {
  var desk = Desk {}
  for step in steps {
    desk.apply(step)
    label = picked(desk.labels(), pick) else continue
    var later = copy desk
    expect relabel(edit later.recipe, later.entries(), :rows, label.name, "Vale")
    later.apply(:hide(pick))
    expect relabel(edit later.recipe, later.entries(), :rows, "Vale", "Rock")
    later.pasted.push("Vale")
    later.catch_up()
    expect later.rows().has(["Vale"]) and later.group_of("Vale") is none
    expect not later.has_chosen_cell("Vale")
  }
}

// The labels that a row would be made of, if the counts had every label that its band lists.
fn Desk.labels_in(self, row: Str) -> Set<Text> {
  grouping = @recipe.rows
  var labels = Set<Text>()
  for spelling in all_spellings {
    label = grouping.label_of(spelling) else continue
    is_expected = @pasted.has(spelling) or grouping.membership.bands.has(label)
    if is_expected and grouping.category_of(spelling) == row { _ = labels.add(label) }
  }

  labels
}

// What a reader would take these names to cover.
fn read_as(headings: [Text]) -> List<Text> {
  words = headings.join(" + ").replace("20 to 29", "20-24 + 25-29")
  words.split_text(" + ").list().map(word => "{word.cut('(').0.trim()}").sorted()
}

test "a row that the page has named holds just the labels that its name says" (steps: Steps) {
  var desk = Desk {}
  for step in steps {
    desk.apply(step)
    for row in desk.categories() {
      if desk.typed.has(row.name) { continue }
      expect read_as([row.name]) == read_as(desk.labels_in(row.name).keys())
    }
  }
}

// The labels that the audit sheet calls missing, unless there's no table.
fn Desk.told_missing(self) -> List<Text>? {
  reading = Reading { entries: @entries() }
  table = (run(reading, @recipe) catch _ { return none }).table
  audit = Audit {
    title: "",
    made_at: Clock.now(),
    reading,
    recipe: @recipe,
    table,
    published_file: "",
  }

  lines = csv.rows(audit.to_sheet(), ',').filter(line => line is ["Missing label", "Rows", ..])
  lines.map(line => line[2])
}

// The labels that have a cell hidden by hand.
fn Desk.hidden_labels(self) -> List<Text> {
  @recipe.by_hand.filter_map(place => @recipe.rows.label_of(try place.row))
}

fn Desk.kept_labels(self) -> List<Text> {
  @recipe.kept.filter_map(place => @recipe.rows.label_of(try place.row))
}

fn Desk.has_chosen_cell(self, label: Text) -> Bool {
  @hidden_labels().has(label) or @kept_labels().has(label)
}

test "the audit sheet names just the labels that a choice needs and the counts lack" (
  steps: Steps,
) {
  var desk = Desk {}
  for step in steps {
    desk.apply(step)
    told = desk.told_missing() else continue
    needed = names.filter(name => desk.has_chosen_cell(name) or desk.has_label(name))
    lacking = needed.filter(name => desk.labels().all(label => label.name != name))
    expect told.sorted() == lacking.sorted()
  }
}

test "a hidden cell stays hidden when its label is changed, or left out for a time" (
  steps: Steps,
  name: Pick,
) {
  var desk = Desk {}
  for step in steps {
    desk.apply(step)
    for at, label in desk.labels() {
      if not desk.hidden_labels().has(label.name) { continue }
      var renamed = copy desk, back = copy desk
      renamed.apply(:rename(at, name))
      expect renamed.hides(label.spellings[0])
      back.apply(:leave_out(at))
      back.apply(:restore(back.changed_spellings().find(label.spellings[0]) else panic("left out")))
      expect back.hides(label.spellings[0])
    }
  }
}

// Another test has a kept cell go wherever a hidden one does.
test "a band's hidden cell holds for each of its labels, even one that's away" (steps: Steps) {
  var desk = Desk {}
  for step in steps {
    before = copy desk
    desk.apply(step)
    :hide(pick) = step else continue
    band = picked(before.categories(), pick) else continue
    for spelling in all_spellings {
      var alone = Desk { ..desk, pasted: [spelling] }
      if alone.labels().is_empty() {
        _ = restore(edit alone.recipe, alone.entries(), :rows, spelling)
      }

      label = alone.labels().first() else continue
      if alone.recipe.rows.membership.bands.get(label.name) != band.name { continue }
      alone.recipe.rows.membership.split(band.name)
      expect alone.hides(spelling)
    }
  }
}

fn Desk.hides(self, spelling: Str) -> Bool {
  row = @recipe.rows.category_of(spelling) else return true
  table = (run(Reading { entries: @entries() }, @recipe) catch _ { return false }).published
  table.cells[table.rows.find(:category(row)) else return false][0] is none
}

// The spellings whose row has its cell hidden by hand, and those whose row has it kept.
fn Desk.marked(self) -> (List<Text>, List<Text>) {
  table = (run(Reading { entries: @entries() }, @recipe) catch _ { return ([], []) }).table
  var hidden = List<Text>(), kept = List<Text>()
  for spelling in @pasted {
    row = @recipe.rows.category_of(spelling) else continue
    spot = table.grid.find(Place { row, column: "Nurse" }) else panic("it's in the table")
    if table.mark_at(spot) == :by_hand { hidden.push(spelling) }
    if table.kept.has(spot) { kept.push(spelling) }
  }

  (hidden, kept)
}

test "a kept cell goes just where it would if it were hidden by hand" (steps: Steps) {
  var hiding = Desk {}, keeping = Desk {}
  for step in steps {
    if step is :hide(pick) | :keep(pick) {
      hiding.apply(:hide(pick))
      keeping.apply(:keep(pick))
    } else {
      hiding.apply(step)
      keeping.apply(step)
    }

    expect keeping.marked().1 == hiding.marked().0 and keeping.rows() == hiding.rows()
    expect keeping.told_missing() == hiding.told_missing()
  }
}

// The group that a pasted spelling is counted in by the table.
fn Desk.group_of(self, spelling: Str) -> Text? {
  try @recipe.rows.groups_of_categories().get(try @recipe.rows.category_of(spelling))
}

test "a band lies wholly in one group or in none, whatever was chosen" (steps: Steps) {
  var desk = Desk {}
  for step in steps {
    desk.apply(step)
    grouping = desk.recipe.rows
    for label in grouping.membership.bands.keys() + desk.labels().map(label => label.name) {
      expect grouping.membership.groups.get(label)
        == grouping.groups_of_categories().get(grouping.membership.category_of_label(label))
    }
  }
}

test "a spelling changes its group only by a step that says so" (steps: Steps) {
  var desk = Desk {}
  for step in steps {
    before = copy desk
    desk.apply(step)
    for spelling in desk.pasted {
      label = before.recipe.rows.label_of(spelling) else continue
      now = desk.recipe.rows.label_of(spelling) else continue
      (was_in, is_in) = (before.group_of(spelling), desk.group_of(spelling))
      match step {
        :move(pick, group) => if picked(before.categories(), pick) is some(row)
            and row.labels.has(label) {
          expect is_in == group.map(at => regions[at % regions.size])
        } else {
          expect is_in == was_in
        }
        :rename(_, _) => if before.labels().any(other => other.name == now) {
          expect is_in == before.recipe.rows.membership.groups.get(now)
        } else if not before.has_label(now) and not before.has_chosen_cell(now) {
          expect is_in == was_in
        }
        :dissolve(pick) => if was_in == picked(before.groups(), pick) {
          expect is_in is none
        } else {
          expect is_in == was_in
        }
        :rename_group(_, _) => expect (is_in is none) == (was_in is none)
        :paste(_) => expect is_in == was_in or not before.pasted.has(spelling)
        :restore(_) => expect is_in == was_in or now != label
        else => expect is_in == was_in
      }
    }

    if step is :move(_, _) | :rename_group(_, _) | :dissolve(_) {
      expect desk.rows() == before.rows()
    }
  }
}

test "a label that's left out and brought back returns to its group" (steps: Steps) {
  var desk = Desk {}
  for step in steps {
    desk.apply(step)
    for at, label in desk.labels() {
      spelling = label.spellings[0]
      var back = copy desk
      back.apply(:leave_out(at))
      back.apply(:restore(back.changed_spellings().find(spelling) else panic("it's left out")))
      if back.recipe.rows.label_of(spelling) is none { continue }
      expect back.group_of(spelling) == desk.group_of(spelling)
    }
  }
}

// Where the counts are: in which rows and groups, and whether they're hidden by hand or kept.
fn Desk.places(self) -> (List<List<Text>>, List<Text?>, (List<Text>, List<Text>)) {
  (@rows(), @pasted.map(spelling => @group_of(spelling)), @marked())
}

// Gives another name to the label that has this spelling, unless it's left out.
fn Desk.rename(edit self, spelling: Str, name: Str) {
  label = @recipe.rows.label_of(spelling) else return
  entries = @entries()
  expect relabel(edit @recipe, entries, :rows, label, name)
  @catch_up()
}

fn Desk.restore(edit self, spelling: Str) {
  entries = @entries()
  _ = restore(edit @recipe, entries, :rows, spelling)
  @catch_up()
}

fn Desk.is_free(self, name: Str) -> Bool {
  not @recipe.rows.labels_mapped_to().has(name) and not @recipe.rows.membership.has_band(name)
}

test "a spelling comes back to the same place, whether or not another had its name" (
  steps: Steps,
  pick: Pick,
) {
  var desk = Desk {}
  for at, step in steps {
    desk.apply(step)
    away = picked(desk.changed_spellings(), (pick + at) % 360) else continue
    other = picked(desk.labels(), pick) else continue
    if other.spellings.has(away) or desk.recipe.rows.label_of(away) == other.name { continue }
    if not desk.is_free(away) { continue }
    var outcomes = List<Desk>()
    for name in [away, "Vale"] {
      var later = copy desk
      later.rename(other.spellings[0], name)

      // The steps that are given a name could be given this one.
      for next in steps[at + 1..min(at + 9, steps.size)] {
        if next is :paste(_) | :rename(_, _) | :restore(_) { continue }
        if next is :merge(_, _, some(typed)) and names[typed % names.size] == away { continue }
        later.apply(next)
      }

      later.rename(other.spellings[0], "Rock")
      later.restore(away)
      outcomes.push(later)
    }

    expect outcomes[0].places() == outcomes[1].places()
    expect outcomes[0].groups() == outcomes[1].groups()
  }
}

test "a label that's mapped and unmapped returns to its band and its group" (
  steps: Steps,
  pick: Pick,
) {
  var desk = Desk {}
  for step in steps {
    desk.apply(step)
    target = picked(desk.labels(), pick) else continue
    for label in desk.labels() {
      spelling = label.spellings[0]
      if label == target or desk.recipe.rows.membership.bands.values().has(label.name) { continue }
      if all_spellings.count(other => desk.recipe.rows.label_of(other) == label.name) > 1 {
        continue
      }

      var back = copy desk
      back.rename(spelling, target.name)
      back.restore(spelling)
      if back.recipe.rows.label_of(spelling) == target.name { continue }
      expect back.places() == desk.places()
    }
  }
}
