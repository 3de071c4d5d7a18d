// What the officer has pasted and chosen, and the table that follows from it. It's all kept in
// memory only, since raw counts shouldn't be left behind in a browser.
import ./rules/pasted { Layout }
import ./rules/pipeline { Obstacle, Outcome }
import ./rules/reading { Reading, read_counts }
import ./rules/recipe { Recipe }

const example: Str = embed "example.csv"

data Document { text: Text, layout: Layout? = none, recipe: Recipe = Recipe {} }

var document = Document { text: example }

pub live text = @document.text
pub live layout = @document.layout
pub live recipe = @document.recipe
pub live is_example = @text == example
pub live reading = read_counts(@text, @layout)
pub live attempt = attempt_with(@reading, @recipe)

pub type Attempt = ready(Outcome) | blocked(Obstacle)

fn attempt_with(counts: Reading, choices: Recipe) -> Attempt {
  :ready(pipeline.run(counts, choices) catch obstacle { return :blocked(obstacle) })
}
