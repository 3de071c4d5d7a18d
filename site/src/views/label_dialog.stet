// Asks what one label should count as.
import text_search
import unicode
import widgets/combobox
import widgets/dialog
import ../rules/labels { Label }
import ../rules/names { problem_with_name }
import ../rules/pasted { tidy }
import ../rules/recipe { Side }
import ../work

const max_options = 50

pub view LabelDialog(side: Side, label: Label, on.close) {
  var typed = ""
  var problem: Text? = none
  live here = work.labels_on(side).map(other => other.name).filter(name => name != label.name)
  live missing = work.missing_labels.filter(other => other.side == side).map(other => other.label)
  live others = @here + @missing
  live matches = @others.filter(name => text_search.contains(name, tidy(@typed)))

  fn save() {
    name = tidy(@typed)
    @problem = problem_with_name(name)
    if @problem is not none { return }

    // Someone who types "north" means North, and not yet another stray.
    existing = @others.first_where(other => unicode.name_key(other) == unicode.name_key(name))
    if work.relabel(side, label, if @others.has(name) { name } else { existing else name }) {
      on.close()
    } else {
      @problem = "“{name}” is taken by a band. Use another name."
    }
  }

  fn leave_out() {
    work.leave_out(side, label)
    on.close()
  }

  <dialog.Dialog aria-label="Change a label" on.close={on.close()}>
    <form on.submit={save()}>
      <h2>{label.name}</h2>
      <label>
        "Count it as"
        <combobox.Combobox
          aria-label="Count it as"
          text={@typed}
          options={@matches[..min(@matches.size, max_options)]}
          no_options=""
          on.input={@typed = value}
          on.pick={@typed = value}
        >
          view row(name) {
            if @missing.has(name) { "{name} (missing)" } else { {name} }
          }
        </combobox.Combobox>
        <small>"Pick another label to add its counts to, or type a new name."</small>
      </label>
      if @problem is some(problem) { <p class="danger" role="alert">{problem}</p> }
      <footer>
        <button class="primary">"Save"</button>
        <button type="button" on.click={on.close()}>"Cancel"</button>
        <button type="button" class="ghost end" on.click={leave_out()}>"Leave it out"</button>
      </footer>
    </form>
  </dialog.Dialog>
}
