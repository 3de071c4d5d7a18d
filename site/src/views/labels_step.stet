// The step that maps stray labels to the right ones.
import icons { Icon }
import widgets/toasts
import ../rules/labels { Label, left_out_of }
import ../rules/recipe { Side }
import ../rules/strays { Stray }
import ../work
import ./label_dialog { LabelDialog }
import ./side_picker { SidePicker }

const strays_listed = 4

pub view LabelsStep(edit side: Side) {
  <hgroup>
    <h2>"Map stray labels"</h2>
    <p>
      "A misspelling splits one group in two. Click any label to map it, rename it or leave it out."
    </p>
  </hgroup>
  if not work.strays.is_empty() {
    <ul class="strays" aria-label="Likely strays" tabindex="-1">
      for (where_found, stray) in work.strays[..min(work.strays.size, strays_listed)]
          key (where_found, stray.label.name) {
        <Suggestion side={where_found} stray={stray}/>
      }
    </ul>
  }
  <SidePicker side={edit @side}/>
  <Labels side={@side} key={@side}/>
}

view Suggestion(side: Side, stray: Stray) {
  live name = stray.label.name

  <li>
    match stray.suspicion {
      :misspelling_of(usual) => {
        <p>"Is " <strong>{@name}</strong> " a slip for " <strong>{usual}</strong> "?"</p>
        <button
          class="small"
          aria-label="Map {@name} to {usual}"
          on.click={_ = work.relabel(side, stray.label, usual)}
        >
          "Map"
        </button>
      }
      :total => {
        <p><strong>{@name}</strong> " equals all the others together. Is it a total?"</p>
        <button
          class="small"
          aria-label="Leave out {@name}"
          on.click={work.leave_out(side, stray.label)}
        >
          "Leave out"
        </button>
      }
    }
    <button
      class="small ghost"
      aria-label="Keep {@name}"
      on.click={work.accept_stray(side, stray.label)}
    >
      "Keep"
    </button>
  </li>
}

view Labels(side: Side) {
  var editing: Label? = none
  live left_out = left_out_of(work.reading.entries, work.recipe, side)

  fn restore(spelling: Str) {
    if work.restore(side, spelling) { return }
    toasts.show(
      "“{spelling}” is taken by another label or a band. Change that first.",
      kind: :error,
    )
  }

  <ul class="names" aria-label="Labels" tabindex="-1">
    for label in work.labels_on(side) row_height 34 {
      <li>
        <button class="plain name" aria-label="Change {label.name}" on.click={@editing = label}>
          <span>{label.name}</span>
          <span class="muted number">{label.sum.with_commas()}</span>
        </button>
        for spelling in label.spellings if spelling != label.name {
          <button class="small spelling" aria-label="Unmap {spelling}" on.click={restore(spelling)}>
            {spelling}<Icon name={icons.x}/>
          </button>
        }
      </li>
    }
    for spelling in @left_out {
      <li class="name">
        <span class="muted"><del>{spelling}</del>" is left out"</span>
        <button class="link" aria-label="Bring back {spelling}" on.click={restore(spelling)}>
          "Bring back"
        </button>
      </li>
    }
  </ul>
  if @editing is some(label) {
    <LabelDialog side={side} label={label} on.close={@editing = none}/>
  }
}
