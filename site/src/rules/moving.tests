import ./batch { Batch }
import ./samples { light, recipe_of }

test "a step lands where it's put, though it used to bend the curve there" {
  // With the heat off from 100 °C, the drawn curve is far too cool to say what 5:00 means.
  roast = Roast(recipe_of([(:temperature(100), :heat, 0)], :time(600)), light)
  moved = Roast(Move(roast, 0).by(300 - place_of(roast, 0), 0), light)
  expect 295 <= place_of(moved, 0) <= 300
}

test "the drop can be moved past the end of the roast" {
  roast = Roast(recipe_of([], :crack(30)), light)
  expect Move(roast, 0).by(45, 20).drop == :crack(75)
  expect Move(roast, 0).by(-200, 0).drop == :crack(0)
}

test "a step that waits on a crack that never comes keeps its delay" {
  roast = Roast(recipe_of([(:crack(40), :air, 95)], :time(100)), light)
  keyframe = Move(roast, 0).by(-50, 20).keyframes[0]
  expect keyframe.cue == :crack(40) and keyframe.level == 100
}

test "a move changes no other step" (
  recipe: Recipe,
  batch: Batch,
  which: u8,
  seconds: i16,
  percent: i8,
) {
  step = Int(which) % (recipe.keyframes.size + 1)
  move = Move(Roast(recipe, batch), step)
  expect move.by(0, 0) == recipe

  moved = move.by(seconds, percent)
  for other, keyframe in recipe.keyframes {
    expect other == step or moved.keyframes[other] == keyframe
  }

  expect step == recipe.drop_step() or moved.drop == recipe.drop
  expect move.settled(moved).keyframes.size == recipe.keyframes.size
}
