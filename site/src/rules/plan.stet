import json { Json }
import ./batch { Batch }
import ./recipe { Recipe }

// All that the roaster has entered: one recipe, and the batches to preview it on.
pub data Plan { recipe: Recipe, batches: List<Batch> }
  where not batches.is_empty()
    and are_distinct(batches.map(batch => batch.id))
    and are_distinct(recipe.keyframes.map(keyframe => keyframe.id))

pub Plan is Json

fn are_distinct(ids: [Int]) -> Bool { Set.of(ids).size == ids.size }
