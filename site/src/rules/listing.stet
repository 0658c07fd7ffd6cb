// Where a keyframe is listed in the recipe, which goes by when it fires in the followed batch.
import ./order { is_out_of_order, turn_of }
import ./recipe { Recipe }
import ./roast { Roast }

// Returns the roast's recipe with a new or moved keyframe listed above the first that fires after
// it, and above any waiting ones that would then be directly above it. If it was out of order
// before a move, it keeps its place among those that fire, since the roaster may be mending that.
pub fn relisted(roast: Roast, step: Size, was_out_of_order: Bool = false) -> Recipe {
  claim is_reordered(result, roast.recipe)

  place = if was_out_of_order { step } else { place_among_firing(roast, step) }

  // The list settles which keyframe overrides which, so a new place can change which ones wait.
  above = Roast(listed_at(roast.recipe, step, place), roast.batch).log.fired_at[..place]
  last_to_fire = above.find_last_where(fired => fired is not none)
  listed_at(roast.recipe, step, last_to_fire.map(other => other + 1) else 0)
}

// This goes by seconds and not by turns. Steps that share a second are in order either way round,
// and a waiting one marks no place, since it may be listed anywhere.
fn place_among_firing(roast: Roast, step: Size) -> Size {
  if not is_out_of_order(roast, step) { return step }

  var others = roast.log.fired_at[..roast.recipe.keyframes.size].list()
  second = others.remove(step) else panic("a step that's out of order has fired")
  others.find_where(fired => fired is some(other) and other > second) else others.size
}

fn listed_at(take recipe: Recipe, step: Size, place: Size) -> Recipe {
  claim is_reordered(result, old recipe)

  keyframe = recipe.keyframes.remove(step)
  recipe.keyframes.insert(place, keyframe)
  recipe
}

// Whether a move took a keyframe past another, or brought it in from waiting.
pub fn has_new_turn(before: Roast, after: Roast, step: Size) -> Bool {
  if after.fired_at(step) is none { return false }
  before.fired_at(step) is none or keyframes_ahead(before, step) != keyframes_ahead(after, step)
}

fn keyframes_ahead(roast: Roast, step: Size) -> List<Int> {
  List
    .filled_by(roast.recipe.keyframes.size, other => other)
    .filter(other => turn_of(roast, other) < turn_of(roast, step))
}

// Lists the keyframes as they fire in this roast, with those that never do at the end.
pub fn in_firing_order(roast: Roast) -> Recipe {
  claim is_reordered(result, roast.recipe)

  steps = List
    .filled_by(roast.recipe.keyframes.size, step => step)
    .sorted_by(step => turn_of(roast, step))
  Recipe { ..roast.recipe, keyframes: steps.map(step => roast.recipe.keyframes[step]) }
}

// Whether two recipes differ in nothing but the order of their keyframes.
pub spec fn is_reordered(a: Recipe, b: Recipe) -> Bool {
  is_permutation(a.keyframes, b.keyframes) and a == Recipe { ..b, keyframes: a.keyframes }
}
