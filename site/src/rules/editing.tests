import random
import ./batch { Batch }
import ./samples { draw_roast, ids, light, recipe_of, three_keyframes }
import ./trims { Trims }

fn firing_of(roast: Roast, id: Size) -> Second? {
  roast.fired_at(try step_of(roast.recipe, :keyframe(id)))
}

// The claim goes by the curve as it was, and this by the roast with the new keyframe in it.
test "a new keyframe fires after those that it was put after" (seed: u64, control: Control) {
  var chance = random.new(seed)
  for _ in 0..5 {
    roast = draw_roast(edit chance)
    neighbor = roast.fired_at(chance.below(roast.recipe.keyframes.size)) else continue
    chosen = min(neighbor + chance.below(12), roast.duration())
    (recipe, id) = with_keyframe(roast, control, chosen, chance.below(101))
    added = Roast(recipe, light)
    fires = firing_of(added, id) else panic("a new keyframe fires")
    expect chosen - 20 <= fires <= chosen

    for other in roast.recipe.keyframes {
      if firing_of(roast, other.id) is some(fired) and fired <= chosen {
        expect firing_of(added, other.id) == fired
        expect fired < fires or fired == fires == chosen
      }
    }
  }
}

test "a new keyframe follows the clock just when its degree would take it back to another" {
  // The beans reach 152 °C at 4:02, and 153 °C at 4:05.
  for (other, chosen, cue) in [
    (241, 244, Cue.temperature(152)),
    (242, 244, :time(244)),
    (244, 244, :time(244)),
    (245, 244, :temperature(152)),
    (242, 242, :temperature(152)),
  ] {
    // This keyframe leaves the air where it was, and so doesn't bend the curve.
    roast = Roast(recipe_of([(:time(other), :air, 30)], :time(400)), light)
    expect (roast.log.reached_at(152), roast.log.reached_at(153)) == (some(242), some(245))
    (recipe, id) = with_keyframe(roast, each(Control.heat, :air), chosen, 50)
    expect recipe.keyframes.first_where(keyframe => keyframe.id == id)?.cue == cue
  }
}

test "the drop doesn't hold a new keyframe to the clock" {
  (recipe, _) = with_keyframe(Roast(recipe_of([], :time(244)), light), :heat, 244, 50)
  expect recipe.keyframes[0].cue == :temperature(152)
}

test "a keyframe that's added after the drop fires with it" {
  (recipe, _) = with_keyframe(Roast(three_keyframes, light), :heat, 1200, 70)
  expect recipe.keyframes[3].cue == :crack(60)
}

test "a new keyframe takes a free id, though it's not the next" {
  var recipe = three_keyframes
  _ = recipe.keyframes.remove(0)
  (added, id) = with_keyframe(Roast(recipe, light), :air, 0, 70)
  expect id == 0 and ids(added) == [0, 1, 2]
}

test "a keyframe that holds the heat has the recipe's level, even where a trim is held at a limit" {
  recipe =
    recipe_of([(:time(200), :heat, 20), (:time(100), :heat, 95), (:time(150), :air, 5)], :time(300))
  roast = Roast(recipe, Batch { ..light, trims: Trims { heat: each(-30, 0, 30) } })
  expect [99, 100, 150, 200, 900].map(second => Int(holding_level(roast, :heat, second)))
    == [80, 95, 95, 20, 20]
  expect holding_level(roast, :air, 149) == 30 and holding_level(roast, :air, 150) == 5
}
