// The step that's being edited, and the changes that can be made to the recipe's steps.
import widgets/toasts
import ../rules/cue { Cue, Second }
import ../rules/editing { StepId, holding_level, step_of, with_keyframe }
import ../rules/recipe { Control, Keyframe, Percent, Recipe, most_keyframes }
import ../rules/tying { tied_to_beans }
import ./bench
import ./playback

pub var chosen: StepId? = none

// It's none too if the chosen keyframe has gone, as after an Undo.
pub live chosen_step = @chosen.map(id => step_of(bench.plan.recipe, id)) else none

pub fn choose(id: StepId?) { @chosen = id }

pub fn set_recipe(recipe: Recipe) { bench.change(plan => plan.recipe = recipe) }

pub fn adjust_cue(id: StepId, cue: Cue) {
  bench.adjust(plan => plan.recipe.set_cue(step_of(plan.recipe, id) else return, cue))
}

pub fn adjust_keyframe(id: Size, change: fn(edit Keyframe)) {
  bench.adjust(plan => {
    if edit plan.recipe.keyframes.first_where(it => it.id == id) is some(keyframe) {
      change(edit keyframe)
    }
  })
}

pub fn add(control: Control, second: Second, level: Percent) {
  if bench.plan.recipe.keyframes.size == most_keyframes {
    return toasts.show("A recipe can have up to {most_keyframes} keyframes.", kind: :warning)
  }

  (recipe, id) = with_keyframe(bench.followed, control, second, level)
  set_recipe(recipe)
  choose(:keyframe(id))
}

pub fn add_at_playhead(control: Control) {
  add(control, playback.now, holding_level(bench.followed, control, playback.now))
}

pub fn tie_to_beans() {
  roast = bench.followed
  recipe = tied_to_beans(roast)
  left = recipe.cues().count(cue => cue is :time(_))
  if left > 0 {
    stay = left.with_noun("step stays", "steps stay")
    toasts.show("{stay} on the clock, to keep {roast.batch.name}'s timing.")
  }

  set_recipe(recipe)
}

pub fn remove(id: Size) {
  bench.change(plan => plan.recipe.keyframes.retain(keyframe => keyframe.id != id))
  choose(none)
}
