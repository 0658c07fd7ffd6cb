import json { Json }
import ./batch { Batch, BatchId, most_batches }
import ./recipe { Recipe, most_keyframes }
import ./trims { no_trims }

// All that the roaster has entered: one recipe, and the batches to preview it on.
pub data Plan { recipe: Recipe, batches: List<Batch> }
  where not batches.is_empty()
    and recipe.keyframes.size <= most_keyframes
    and are_distinct(batches.map(batch => batch.id))
    and are_distinct(recipe.keyframes.map(keyframe => keyframe.id))

pub Plan is Json

fn are_distinct(ids: [Int]) -> Bool { Set.of(ids).size == ids.size }

// Adds an ordinary batch, unless there's no room, and returns its id.
pub fn Plan.add_batch(edit self) -> BatchId? {
  claim (result is none) == (every id in 0..6 {
    any batch in old @batches { batch.id == id }
  })

  claim @recipe == old @recipe and (old @batches).is_prefix_of(@batches)

  id = try List.filled_by(most_batches, i => i).first_where(i => @batches.all(it => it.id != i))
  @batches.push(Batch { id, name: "Batch {id + 1}", grams: 350, moisture: 110 })
  id
}

pub fn Plan.change_batch(edit self, id: BatchId, change: fn(edit Batch)) {
  if edit @batches.first_where(batch => batch.id == id) is some(batch) { change(edit batch) }
}

pub fn Plan.without_trims(self) -> Plan {
  claim result.recipe == @recipe and result.batches.size == @batches.size
  claim every i, batch in @batches { result.batches[i] == Batch { ..batch, trims: no_trims } }

  Plan { ..self, batches: @batches.map(batch => Batch { ..batch, trims: no_trims }) }
}

// The last batch stays, since there would be nothing to preview without it.
pub fn Plan.remove_batch(edit self, id: BatchId) {
  claim @recipe == old @recipe
  claim every batch in old @batches {
    @batches.has(batch) == (batch.id != id or old @batches.size == 1)
  }

  if @batches.size > 1 { @batches.retain(batch => batch.id != id) }
}
