// Brings whole recipes and plans onto the bench, and saves them to files. Each can be undone, and
// any work that it replaces is kept.
import browser
import json
import widgets/toasts
import ../rules/examples
import ../rules/plan { Plan }
import ../rules/recipe { Recipe }
import ./bench
import ./earlier
import ./notices
import ./steps

// The fullest plan takes about a tenth of this.
const largest_file = 100_000

// The batches stay, since they're the roaster's own. Their trims were for the last recipe, and go.
pub fn load_example(recipe: Recipe) {
  catch_up()
  untrimmed = bench.saved_plan.without_trims()
  next = Plan { ..untrimmed, recipe }
  if next == bench.saved_plan { return }

  is_own_work = untrimmed != bench.saved_plan or not examples.recipes.has(untrimmed.recipe)
  if is_own_work and not keep_plan() { return }
  steps.choose(none)
  bench.change(plan => plan = next)
  toasts.show("Loaded “{recipe.name}”. Undo brings the last recipe back.")
}

pub fn bring_back(plan: Plan) { replace_plan(plan, "Brought back") }

pub fn download() {
  Files.download(File([json.encode(bench.plan)], "{bench.plan.recipe.name}.roast.json"))
}

pub action open(file: File) {
  queue if running

  text = if Files.size(file) <= largest_file { await Files.read_text(file) } else { none }
  opened = json.try_decode<Plan>(text else "") else {
    toasts.show("{Files.name(file)} isn't a roast that this page can read.", kind: :error)
    return
  }

  replace_plan(opened, "Opened")
}

fn replace_plan(next: Plan, verb: Str) {
  catch_up()
  if next != bench.saved_plan and not keep_plan() { return }
  steps.choose(none)
  bench.change(plan => plan = next)
  toasts.show("{verb} “{next.recipe.name}” and its batches.")
}

// What's about to be replaced may be a save that this tab hasn't heard of, or can't read.
fn catch_up() {
  bench.catch_up()
  notices.check()
}

// Returns whether the plan may now be replaced. If none is stored, a reload would lose it anyway.
fn keep_plan() -> Bool {
  if earlier.keep(bench.saved_plan) or not bench.is_stored() { return true }
  name = bench.saved_plan.recipe.name
  toasts.show(
    "There's no room in this browser to keep “{name}”, so it wasn't replaced.",
    kind: :error,
  )
  false
}
