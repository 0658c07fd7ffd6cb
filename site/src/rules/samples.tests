// Small recipes and batches for the rules' tests.
import ./batch { Batch }
import ./cue { Cue }
import ./recipe { Control, Keyframe, Recipe }

pub const light = Batch { id: 0, name: "Light", grams: 200, moisture: 95 }
pub const heavy = Batch { id: 1, name: "Heavy", grams: 450, moisture: 125 }

// Makes a recipe that begins at 80% heat and 30% air. Each change is made at once.
pub fn recipe_of(changes: [(Cue, Control, Int)], drop: Cue) -> Recipe {
  var keyframes = List<Keyframe>()
  for id, (cue, control, level) in changes { keyframes.push(Keyframe { id, cue, control, level }) }

  Recipe { name: "Test", preheat: 200, heat: 80, air: 30, keyframes, drop }
}
