// The step that puts categories under groups, each of which gets a subtotal.
import widgets/dialog
import ../rules/bands { Category, categories_of }
import ../rules/groups { dissolve, problem_with_group, rename_group }
import ../rules/pasted { tidy }
import ../rules/recipe { Side }
import ../work
import ./lookup_form { LookupForm }
import ./side_picker { SidePicker }

pub view GroupsStep(edit side: Side) {
  <hgroup>
    <h2>"Group under subtotals"</h2>
    <p>"Tick categories to put them in a group. They stay in the table, and get a subtotal."</p>
  </hgroup>
  <SidePicker side={edit @side}/>
  <details>
    <summary>"Paste a lookup"</summary>
    <LookupForm side={@side} key={@side}/>
  </details>
  <Categories side={@side} key={@side}/>
}

view Categories(side: Side) {
  var ticked = Set<Text>()
  live all = categories_of(work.labels_on(side), work.recipe.grouping(side))
  live groups = work.recipe.grouping(side).groups_of_categories()
  live names = work.recipe.membership(side).group_names()
  live members = @all.group_by(category => @groups.get(category.name).map(name => "{name}"))
  live chosen = @all.filter(category => @ticked.has(category.name))

  fn tick(name: Str, is_ticked: Bool) {
    if is_ticked { _ = @ticked.add(name) } else { _ = @ticked.swap_remove(name) }
  }

  fn move(group: Text?) {
    labels = @chosen.flat_map(category => category.labels)
    work.change(recipe => recipe.membership(side).move(labels, group))
    @ticked = Set()
  }

  <ul class="names" aria-label="Categories" tabindex="-1">
    for category in @all row_height 34 {
      <li>
        <label class="name">
          <input
            type="checkbox"
            aria-label={category.name}
            checked={@ticked.has(category.name)}
            on.change={tick(category.name, checked)}
          />
          <span>{category.name}</span>
          if @groups.get(category.name) is some(group) { <span class="badge">{group}</span> }
        </label>
      </li>
    }
  </ul>
  if not @chosen.is_empty() {
    <MoveForm count={@chosen.size} groups={@names} on.move={move(value)}/>
  }
  if not @names.is_empty() {
    <GroupList side={side} names={@names} members={@members}/>
  }
}

view MoveForm(count: Int, groups: [Text], on.move: Text?) {
  var typed = ""
  var problem: Text? = none

  // No group has an empty name, so that stands for none.
  var target = ""

  fn make_group() {
    @problem = problem_with_group(tidy(@typed), groups)
    if @problem is none { on.move(tidy(@typed)) }
  }

  <div class="ticked">
    <form on.submit={make_group()}>
      <label>"Name of a new group" <input value={edit @typed} on.input={@problem = none}/></label>
      <button class="primary">
        if count == 1 { "Group this one" } else { "Group these {count}" }
      </button>
    </form>
    if @problem is some(problem) { <p class="danger" role="alert">{problem}</p> }
    if not groups.is_empty() {
      <form
        on.submit={on.move(groups.first_where(group => group == @target).map(group => "{group}"))}
      >
        <label>
          "Or move to"
          <select value={edit @target}>
            <option value="">"No group"</option>
            for group in groups { <option value={group}>{group}</option> }
          </select>
        </label>
        <button>"Move"</button>
      </form>
    }
  </div>
}

view GroupList(side: Side, names: [Text], members: Map<Text?, List<Category>>) {
  var renaming: Text? = none

  <section class="stack">
    <h3>"Groups"</h3>
    <ul class="names groups" aria-label="Groups" tabindex="-1">
      for group in names row_height 56 {
        <li>
          <p class="name">
            <span>{group}</span>
            <button class="link" aria-label="Rename {group}" on.click={@renaming = group}>
              "Rename"
            </button>
            <button
              class="link"
              aria-label="Dissolve {group}"
              on.click={work.change(recipe => dissolve(edit recipe, side, group))}
            >
              "Dissolve"
            </button>
          </p>
          <p class="members muted">
            if members.get(some(group)) is some(categories) {
              {categories.map(category => category.name).join(", ")}
            } else {
              "It has no category here, so it isn't printed."
            }
          </p>
        </li>
      }
    </ul>
  </section>
  if @renaming is some(group) {
    <RenameDialog
      side={side}
      group={group}
      others={names.filter(name => name != group)}
      on.close={@renaming = none}
    />
  }
}

view RenameDialog(side: Side, group: Text, others: [Text], on.close) {
  var typed = group
  var problem: Text? = none

  fn save() {
    name = tidy(@typed)
    @problem = problem_with_group(name, others)
    if @problem is not none { return }
    work.change(recipe => rename_group(edit recipe, side, group, name))
    on.close()
  }

  <dialog.Dialog aria-label="Rename a group" on.close={on.close()}>
    <form on.submit={save()}>
      <h2>{group}</h2>
      <label>"New name" <input value={edit @typed}/></label>
      if @problem is some(problem) { <p class="danger" role="alert">{problem}</p> }
      <footer>
        <button class="primary">"Save"</button>
        <button type="button" on.click={on.close()}>"Cancel"</button>
      </footer>
    </form>
  </dialog.Dialog>
}
