// Small recipes and batches for the rules' tests.
import random
import ./batch { Batch }
import ./cue { Cue }
import ./recipe { Control, Keyframe, Recipe }
import ./roast { Roast }

pub const light = Batch { id: 0, name: "Light", grams: 200, moisture: 95 }
pub const heavy = Batch { id: 1, name: "Heavy", grams: 450, moisture: 125 }

// Makes a recipe that begins at 80% heat and 30% air. Each change is made at once.
pub fn recipe_of(changes: [(Cue, Control, Int)], drop: Cue) -> Recipe {
  var keyframes = List<Keyframe>()
  for id, (cue, control, level) in changes { keyframes.push(Keyframe { id, cue, control, level }) }

  Recipe { name: "Test", preheat: 200, heat: 80, air: 30, keyframes, drop }
}

pub const three_keyframes =
  recipe_of([(:time(60), :air, 40), (:time(200), :air, 50), (:crack(0), :heat, 50)], :crack(60))

pub fn ids(recipe: Recipe) -> List<Size> { recipe.keyframes.map(keyframe => keyframe.id) }

// The steps are close together and the heat is often low, so the beans level off near their cues.
pub fn draw_roast(edit chance: random.Rng) -> Roast {
  var changes = List<(Cue, Control, Int)>(), second = 180
  for _ in 0..=chance.below(4) {
    second += chance.below(4) * chance.below(40)
    cue: Cue = if chance.below(4) == 0 {
      :temperature(150 + chance.below(50))
    } else {
      :time(second)
    }

    changes.push((cue, if chance.below(4) == 0 { :air } else { :heat }, 10 * chance.below(7)))
  }

  Roast(recipe_of(changes, :time(second + chance.below(300))), light)
}

// Keyframes that wait are mixed in with those that fire, and now and then the list is out of order.
pub fn draw_mixed_roast(edit chance: random.Rng) -> Roast {
  var changes = List<(Cue, Control, Int)>(), second = 60
  for _ in 0..=chance.below(7) {
    second += 20 * chance.below(5)
    cue: Cue = match chance.below(8) {
      0 => :crack(0)
      1 => :temperature(150 + 10 * chance.below(6))
      2 => :time(20 * chance.below(30))
      else => :time(second)
    }

    changes.push((cue, if chance.below(3) == 0 { :air } else { :heat }, 50 * chance.below(3)))
  }

  Roast(recipe_of(changes, :time(second + 20 * chance.below(10))), light)
}
