// The step that takes the raw counts, and says how it has read them.
import icons { Icon }
import uploads
import widgets/toasts
import ../rules/labels { left_out_of, stranded_of }
import ../rules/pasted { Layout }
import ../rules/reading { Problem, Reading }
import ../rules/recipe { Side }
import ../work
import ./missing_labels { MissingLabels }
import ./undo_keys

const problems_listed = 5
const hint = "District,Occupation,Workers\nNorth,Nurse,120\nNorth,Miner,3"

pub view CountsStep() {
  <hgroup>
    <h2>"Paste your counts"</h2>
    <p>
      "Copy them from a spreadsheet, as a whole table or as a list of district, occupation and count."
    </p>
  </hgroup>
  <uploads.DropZone class="stack" on.files={open_files(value)}>
    <textarea
      id="raw-counts"
      aria-label="Raw counts"
      placeholder={hint}
      wrap="off"
      spellcheck="false"
      autocomplete="off"
      value={work.text}
      on.input={work.type_counts(value)}
      on.paste={take_paste(event)}
      on.keydown={undo_keys.press_in_field(event)}
      on.beforeinput={undo_keys.before_input(event)}
    ></textarea>
    <div class="row">
      <uploads.FileButton
        class="small"
        accept=".csv,.tsv,.txt"
        multiple={false}
        on.files={open_files(value)}
      >
        <Icon name={icons.folder_open}/>"Open a file"
      </uploads.FileButton>
      if work.text.is_empty() {
        <button class="small ghost" on.click={work.load_example()}>"Load the example"</button>
      } else {
        <button class="small ghost" on.click={start_afresh()}>"Start afresh"</button>
      }
    </div>
  </uploads.DropZone>
  if work.is_example {
    <p class="muted">"These counts are made up. Try each step on them, or paste over them."</p>
  }
  if not work.text.is_blank() {
    <Arrangement/>
    if work.reading.layout is none {
      <p class="alert warning" role="alert">
        "The middle column could be counts or codes, so choose how to read it. If it's counts, this is a whole table."
      </p>
    } else if work.reading.problems.is_empty() {
      <Receipt reading={work.reading}/>
      <MissingLabels/>
    } else {
      <Problems problems={work.reading.problems}/>
    }
  }
  <p class="muted">
    "A subtotal that isn't called a total, such as plain “Upland”, counts as a category unless you leave it out."
  </p>
}

fn take_paste(paste: TextEvent) {
  if paste.text.is_empty() { return }

  // Excel copies a picture of the cells too, which the drop zone would take in place of their text.
  paste.stop_propagation()

  // Wherever the caret is, made-up counts mustn't end up among real ones.
  if not work.is_example { return }
  paste.prevent_default()
  work.replace_counts(paste.text)
}

fn start_afresh() {
  work.start_afresh()
  Window.focus("raw-counts")
}

// A file replaces the counts, so of several only the last would be in the table.
fn open_files(files: [File]) {
  if files.size > 1 {
    toasts.show(
      "Open one file at a time. To join several, paste each below the last.",
      kind: :error,
    )
    return
  }

  for file in files { open_file(file) }
}

action open_file(file: File) {
  queue if running

  if await Files.read_text(file) is some(text) {
    work.replace_counts(text)
  } else {
    toasts.show("That isn't UTF-8 text. Save it as CSV UTF-8, or paste its cells.", kind: :error)
  }
}

view Arrangement() {
  <div class="layout">
    <label>
      "Read as"
      <select
        value={work.reading.layout}
        on.change={if value is some(chosen) { work.set_layout(chosen) }}
      >
        if work.reading.layout is none { <option value="" disabled>"Choose…"</option> }
        for layout in Layout.all { <option value={layout.name}>{layout.label}</option> }
      </select>
    </label>
    <button
      aria-label="Swap rows and columns"
      on.click={work.change(recipe => recipe = recipe.swapped())}
    >
      <Icon name={icons.arrow_left_right}/>"Swap"
    </button>
  </div>
}

view Receipt(reading: Reading) {
  live sum = reading.entries.sum(entry => entry.count)
  live repeats = reading.repeats()
  live left_out = Side.all.flat_map(side => left_out_of(reading.entries, work.recipe, side))
  live stranded = Side.all.flat_map(side => stranded_of(reading.entries, work.recipe, side))

  <div class="stack receipt" role="status">
    <p>
      "Read {reading.entries.size.with_noun("count", "counts")}, adding up to {@sum.with_commas()}."
    </p>
    if not @left_out.is_empty() {
      <p class="alert">"Left out of the table: {@left_out.join(", ")}. See Labels."</p>
    }
    if not @stranded.is_empty() {
      <p class="alert">"Also left out, with no other counts: {@stranded.join(", ")}."</p>
    }
    if reading.blank_cells > 0 {
      <p class="alert">
        "Took {reading.blank_cells.with_noun("blank cell", "blank cells")} as zero."
      </p>
    }
    if @repeats > 0 {
      <p class="alert warning">
        "Added {@repeats.with_noun("count", "counts")} to an earlier one with the same labels."
      </p>
    }
  </div>
}

view Problems(problems: [Problem]) {
  <div class="alert danger" role="alert">
    <ul class="problems">
      for problem in problems[..min(problems.size, problems_listed)] key problem.line {
        <li><strong>"Line {problem.line}. "</strong>{problem.message}</li>
      }
      if problems.size > problems_listed { <li>"And {problems.size - problems_listed} more."</li> }
    </ul>
  </div>
}
