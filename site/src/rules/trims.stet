// A batch's own corrections to the recipe that all the batches share.
import json { Json }
import ./recipe { Control, Keyframe, Percent, Recipe }

pub type DrumTrim = Int where -40 <= it <= 40 and it % 5 == 0
pub type HeatTrim = Int where -30 <= it <= 30

// `drum` is in degrees, and `heat` in points of the burner's percentage.
pub data Trims { drum: DrumTrim = 0, heat: HeatTrim = 0 }
pub Trims is Json

pub const no_trims = Trims {}

// The level that a batch gets where the recipe has this one.
pub fn Trims.level(self, control: Control, level: Percent) -> Percent {
  if control is :air or level == 0 { level } else { (level + @heat).clamp(0, 100) }
}

// The other way round: the recipe's level that brings a batch nearest to the one that's `wanted`.
// At either end of the dial several do as well, and this takes the nearest to `usual`.
pub fn Trims.recipe_level(self, control: Control, wanted: Percent, usual: Percent) -> Percent {
  levels = List.filled_by(101, level => level)
  levels.min_by(level => ((@level(control, level) - wanted).abs(), (level - usual).abs()))
    else panic("there are levels to choose from")
}

// The recipe as it's run on a batch with these trims.
pub fn trimmed(recipe: Recipe, trims: Trims) -> Recipe {
  claim is_trimmed(result, recipe, trims)
  claim if trims.drum == 0 and trims.heat == 0 { result == recipe }

  Recipe {
    ..recipe,
    preheat: (recipe.preheat + trims.drum).clamp(100, 250),
    heat: trims.level(:heat, recipe.heat),
    keyframes: recipe.keyframes.map(it => Keyframe {
      ..it,
      level: trims.level(it.control, it.level),
    }),
  }
}

// The rest of this file says what trimming does, for the claims of `trimmed` and of Roast.

pub spec fn is_trimmed(after: Recipe, before: Recipe, trims: Trims) -> Bool {
  after.preheat == max(100, min(before.preheat + trims.drum, 250))
    and after.heat == trimmed_heat(before.heat, trims)
    and (after.name, after.air, after.drop) == (before.name, before.air, before.drop)
    and after.keyframes.size == before.keyframes.size
    and every step, keyframe in before.keyframes {
      after.keyframes[step] == Keyframe { ..keyframe, level: after.keyframes[step].level }
        and after.keyframes[step].level
          == if keyframe.control is :heat {
            trimmed_heat(keyframe.level, trims)
          } else {
            keyframe.level
          }
    }
}

spec fn trimmed_heat(level: Int, trims: Trims) -> Int {
  if level == 0 { 0 } else { max(0, min(level + trims.heat, 100)) }
}
