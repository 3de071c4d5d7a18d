// Saves the choices to a file, and applies them to the next period's counts.
import uploads
import widgets/toasts
import ../downloads { save_recipe }
import ../rules/recipe { Recipe }
import ../work

pub view RecipeFiles() {
  <section class="stack">
    <h3>"The same table next time"</h3>
    <p class="muted">
      "A recipe has your labels, bands, groups and threshold, but none of your counts."
    </p>
    <div class="row">
      <button class="small" on.click={save_recipe()}>"Save the recipe"</button>
      <uploads.FileButton
        class="small"
        accept=".json"
        multiple={false}
        on.files={for file in value { open_recipe(file) }}
      >
        "Open a recipe"
      </uploads.FileButton>
    </div>
  </section>
}

action open_recipe(file: File) {
  queue if running

  text = await Files.read_text(file)
  if text is some(contents) and Recipe.from_file(contents) is some(opened) {
    work.change(recipe => recipe = opened)
    toasts.show("Applied the recipe. Its threshold is {opened.threshold}.", kind: :success)
  } else {
    toasts.show("That isn't a recipe from this page.", kind: :error)
  }
}
