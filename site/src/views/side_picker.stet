import ../rules/recipe { Side }
import ../work

pub view SidePicker(edit side: Side) {
  <div class="segmented sides" role="group" aria-label="Side of the table">
    for choice in Side.all {
      title = if choice == :rows { work.reading.row_title } else { work.reading.column_title }
      <button aria-pressed={choice == @side} on.click={@side = choice}>
        if title.is_empty() { {choice.label} } else { {title} }
      </button>
    }
  </div>
}
