// Takes a pasted lookup, and says what became of it.
import ../rules/lookup { apply_lookup }
import ../rules/reading { Problem }
import ../rules/recipe { Side }
import ../work

type Answer = applied(skipped: List<Text>) | refused(Problem)

pub view LookupForm(side: Side) {
  var text = ""
  var answer: Answer? = none

  fn apply() {
    var next = copy work.recipe
    skipped = apply_lookup(edit next.grouping(side), work.labels_on(side), @text) catch problem {
      @answer = :refused(problem)
      return
    }

    work.change(recipe => recipe = copy next)
    @answer = :applied(skipped)
  }

  <form class="stack" on.submit={apply()}>
    <label>
      "Lookup"
      <textarea
        aria-label="Lookup"
        placeholder={"North,Upland\nEast,Upland"}
        wrap="off"
        spellcheck="false"
        autocomplete="off"
        value={edit @text}
        on.input={@answer = none}
      ></textarea>
      <small>"Each line has a label and its group."</small>
    </label>
    <button class="small" disabled={@text.is_blank()}>"Apply the lookup"</button>
    match @answer {
      none => {}
      some(:refused(problem)) => <p class="alert danger" role="alert">
        "Nothing was changed. Line {problem.line}. {problem.message}"
      </p>
      some(:applied(skipped)) => <p class="alert" role="status">
        if skipped.is_empty() {
          "Applied every line."
        } else {
          "Skipped, since the table has no such label: {skipped.join(", ")}."
        }
      </p>
    }
  </form>
}
