// Finds a recipe's steps by their ids, and adds keyframes to it.
import ./cue { Cue, Second, moment }
import ./listing { relisted }
import ./recipe { Control, Keyframe, Percent, Recipe }
import ./retime { new_keyframe_cue }
import ./roast { Roast }

// Positions change as keyframes are reordered, so the page remembers a step by this.
pub type StepId = keyframe(Size) | drop

pub fn step_of(recipe: Recipe, id: StepId) -> Size? {
  match id {
    :keyframe(number) => recipe.keyframes.find_where(keyframe => keyframe.id == number)
    :drop => recipe.drop_step()
  }
}

// Returns the roast's recipe with a new keyframe at about this second, and that keyframe's id.
pub fn with_keyframe(
  roast: Roast,
  control: Control,
  second: Second,
  level: Percent,
) -> (Recipe, Size) {
  // The id is a new one, and no keyframe is lost.
  claim every keyframe in roast.recipe.keyframes {
    keyframe.id != result.1 and result.0.keyframes.has(keyframe)
  }

  claim result.0.keyframes.size == roast.recipe.keyframes.size + 1
  claim result.0 == Recipe { ..roast.recipe, keyframes: result.0.keyframes }

  // The harm to rule out is a keyframe that's undone by one that it was put after.
  claim any keyframe in result.0.keyframes {
    keyframe.id == result.1 and keeps_its_turn(roast, keyframe.cue, min(second, roast.duration()))
  }

  var recipe = roast.recipe
  var id = 0
  while recipe.keyframes.any(keyframe => keyframe.id == id) { id += 1 }

  cue = new_keyframe_cue(roast, min(second, roast.duration()))
  recipe.keyframes.push(Keyframe { id, cue, control, level, glide: 20 })
  (relisted(Roast(recipe, roast.batch), recipe.keyframes.size - 1), id)
}

// Whether a cue comes by the chosen second, and yet after each keyframe that has fired by then. It
// may share a keyframe's second only if that's the chosen one.
spec fn keeps_its_turn(roast: Roast, cue: Cue, chosen: Int) -> Bool {
  moment(cue, roast.log.temperatures, roast.log.crack_point) is some(comes)
    and comes <= chosen
    and every step in 0..roast.recipe.keyframes.size {
      if roast.log.fired_at[step] is some(fired) and fired <= chosen {
        fired < comes or comes == chosen
      }
    }
}

// The level for a new keyframe that holds a control where this batch has it in this second.
pub fn holding_level(roast: Roast, control: Control, second: Second) -> Percent {
  var (since, latest) = (0, if control is :heat { roast.recipe.heat } else { roast.recipe.air })
  for step, keyframe in roast.recipe.keyframes {
    if keyframe.control == control and roast.fired_at(step) is some(at) and since <= at <= second {
      (since, latest) = (at, keyframe.level)
    }
  }

  roast.batch.trims.recipe_level(control, roast.at(second).level(control), latest)
}
