// The step that merges thin categories, and says beforehand what a merge would save.
import widgets/toasts
import ../rules/bands {
  Category, categories_of, problem_with_band, problem_with_merge, problem_with_split, with_band,
}
import ../rules/grid
import ../rules/pasted { tidy }
import ../rules/recipe { Side }
import ../work
import ./side_picker { SidePicker }

pub view BandsStep(edit side: Side) {
  <hgroup>
    <h2>"Merge into bands"</h2>
    <p>
      "Wider bands have fewer small cells. Tick two or more to see what merging them would save."
    </p>
  </hgroup>
  <SidePicker side={edit @side}/>
  <Categories side={@side} key={@side}/>
}

view Categories(side: Side) {
  var ticked = Set<Text>()
  live all = categories_of(work.labels_on(side), work.recipe.grouping(side))
  live parts = @all.filter(category => @ticked.has(category.name))
  live others = @all.filter(category => not @ticked.has(category.name))

  fn tick(name: Str, is_ticked: Bool) {
    if is_ticked { _ = @ticked.add(name) } else { _ = @ticked.swap_remove(name) }
  }

  <ul class="names" aria-label="Categories" tabindex="-1">
    for category in @all row_height 34 {
      <Choice
        side={side}
        category={category}
        is_ticked={@ticked.has(category.name)}
        on.tick={tick(category.name, value)}
      />
    }
  </ul>
  if @parts.size >= 2 {
    <MergeForm side={side} parts={@parts} others={@others} on.merge={@ticked = Set()}/>
  }
}

view Choice(side: Side, category: Category, is_ticked: Bool, on.tick: Bool) {
  live small = small_cells(side, category.name) else 0

  <li>
    <label class="name">
      <input
        type="checkbox"
        aria-label={category.name}
        checked={is_ticked}
        on.change={on.tick(checked)}
      />
      <span>{category.name}</span>
      if @small > 0 { <span class="badge danger">"{@small} small"</span> }
    </label>
    if category.is_band() {
      <p class="members">
        <span class="muted">{category.labels.join(", ")}</span>
        <button class="link" aria-label="Split {category.name}" on.click={split(side, category)}>
          "Split"
        </button>
      </p>
    }
  </li>
}

fn split(side: Side, band: Category) {
  if problem_with_split(work.recipe.grouping(side), band) is some(problem) {
    toasts.show(problem, kind: :error)
  } else {
    work.change(recipe => recipe.membership(side).split(band.name))
  }
}

fn small_cells(side: Side, name: Text) -> Int? {
  :ready(outcome) = work.attempt else return none
  table = outcome.table
  line: grid.Line = match side {
    :rows => :row(try table.grid.rows.find(:category(name)))
    :columns => :column(try table.grid.columns.find(:category(name)))
  }

  table.grid.spots_in(line).count(spot => table.mark_at(spot) == :small)
}

view MergeForm(side: Side, parts: [Category], others: [Category], on.merge) {
  var typed = ""
  live suggestion = with_band(work.recipe, work.reading.entries, side, parts, "")
    .membership(side)
    .category_of_label(parts[0].labels[0])
  live name = if tidy(@typed).is_empty() { @suggestion } else { tidy(@typed) }
  live problem: Text? = if problem_with_band(@name, others) is some(problem) {
    problem
  } else {
    problem_with_merge(work.recipe.grouping(side), parts, tidy(@typed))
  }

  live merged = with_band(work.recipe, work.reading.entries, side, parts, tidy(@typed))

  fn merge() {
    if @problem is not none { return }
    work.change(recipe => recipe = @merged)
    on.merge()
  }

  <form class="merge" on.submit={merge()}>
    <label>
      "Name of the band" <input placeholder={@suggestion} value={edit @typed}/>
    </label>
    if @problem is some(problem) {
      <p class="danger" role="alert">{problem}</p>
    } else if work.attempt is :ready(before) and work.attempt_with(@merged) is :ready(after) {
      <p class="saving" role="status">
        "Hidden cells: {before.table.hidden_count()} now, "
        <strong>"{after.table.hidden_count()} after merging"</strong>
      </p>
    }
    <button class="primary" disabled={@problem is not none}>"Merge these {parts.size}"</button>
  </form>
}
