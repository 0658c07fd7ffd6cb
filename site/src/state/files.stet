// Brings whole recipes and plans onto the bench, and saves them to files. Each can be undone.
import browser
import json
import widgets/toasts
import ../rules/plan { Plan }
import ../rules/recipe { Recipe }
import ./bench
import ./steps

// The fullest plan takes about a tenth of this.
const largest_file = 100_000

// The batches stay, since they're the roaster's own.
pub fn load_example(recipe: Recipe) {
  if recipe == bench.plan.recipe { return }
  steps.choose(none)
  steps.set_recipe(recipe)
  toasts.show("Loaded “{recipe.name}”. Undo brings the last recipe back.")
}

pub fn download() {
  Files.download(File([json.encode(bench.plan)], "{bench.plan.recipe.name}.roast.json"))
}

pub action open(file: File) {
  queue if running

  text = if Files.size(file) <= largest_file { await Files.read_text(file) } else { none }
  opened = json.try_decode<Plan>(text else "") else {
    toasts.show("{Files.name(file)} isn't a roast that this page can read.", kind: :error)
    return
  }

  steps.choose(none)
  bench.change(plan => plan = opened)
  toasts.show("Opened “{opened.recipe.name}” and its batches.")
}
