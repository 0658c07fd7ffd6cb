// Small recipes and batches for the rules' tests.
import random
import ./batch { Batch }
import ./cue { Cue }
import ./recipe { Control, Keyframe, Recipe }
import ./roast { Roast }

pub const light = Batch { id: 0, name: "Light", grams: 200, moisture: 95 }
pub const heavy = Batch { id: 1, name: "Heavy", grams: 450, moisture: 125 }

// Makes a recipe that begins at 80% heat and 30% air. Each change is made at once.
pub fn recipe_of(changes: [(Cue, Control, Int)], drop: Cue) -> Recipe {
  var keyframes = List<Keyframe>()
  for id, (cue, control, level) in changes { keyframes.push(Keyframe { id, cue, control, level }) }

  Recipe { name: "Test", preheat: 200, heat: 80, air: 30, keyframes, drop }
}

// The steps are close together and the heat is often low, so the beans level off near their cues.
pub fn draw_roast(edit chance: random.Rng) -> Roast {
  var changes = List<(Cue, Control, Int)>(), second = 180
  for _ in 0..=chance.below(4) {
    second += chance.below(4) * chance.below(40)
    cue: Cue = if chance.below(4) == 0 {
      :temperature(150 + chance.below(50))
    } else {
      :time(second)
    }

    changes.push((cue, if chance.below(4) == 0 { :air } else { :heat }, 10 * chance.below(7)))
  }

  Roast(recipe_of(changes, :time(second + chance.below(300))), light)
}
