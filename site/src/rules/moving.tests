import ./batch { Batch }
import ./samples { light, recipe_of }

test "a step lands where it's put, though it used to bend the curve there" {
  // With the heat off from 100 °C, the drawn curve is far too cool to say what 5:00 means.
  roast = Roast(recipe_of([(:temperature(100), :heat, 0)], :time(600)), light)
  moved = Roast(Move(roast, 0).by(300 - place_of(roast, 0), 0), light)
  expect 295 <= place_of(moved, 0) <= 300
}

test "the drop can be moved past the end of the roast" {
  roast = Roast(recipe_of([], :crack(30)), light)
  expect Move(roast, 0).by(45, 20).drop == :crack(75)
  expect Move(roast, 0).by(-200, 0).drop == :crack(0)
}

test "a step that waits on a crack that never comes keeps its delay" {
  roast = Roast(recipe_of([(:crack(40), :air, 95)], :time(100)), light)
  keyframe = Move(roast, 0).by(-50, 20).keyframes[0]
  expect keyframe.cue == :crack(40) and keyframe.level == 100
}

test "a move changes no other step" (
  recipe: Recipe,
  batch: Batch,
  which: u8,
  seconds: i16,
  percent: i8,
) {
  step = Int(which) % (recipe.keyframes.size + 1)
  move = Move(Roast(recipe, batch), step)
  expect move.by(0, 0) == recipe

  moved = move.by(seconds, percent)
  for other, keyframe in recipe.keyframes {
    expect other == step or moved.keyframes[other] == keyframe
  }

  expect step == recipe.drop_step() or moved.drop == recipe.drop
  expect move.settled(moved).keyframes.size == recipe.keyframes.size
}

test "a notch is five seconds or a degree, and stops at each cue's limits" {
  cues: List<Cue> = [:time(100), :temperature(100), :crack(10)]
  roast = Roast(recipe_of(cues.map(cue => (cue, :air, 50)), :time(600)), light)
  for (notches, expected) in [
    (1, [Cue.time(105), :temperature(101), :crack(15)]),
    (-999, [Cue.time(0), :temperature(30), :crack(0)]),
    (999, [Cue.time(1200), :temperature(250), :crack(1200)]),
  ] {
    expect [0, 1, 2].map(step => Move(roast, step).nudged(notches, 0).keyframes[step].cue)
      == expected
  }
}

// Of two cues of one kind, the one with the greater number comes no sooner in any batch.
fn number_of(cue: Cue) -> Int {
  match cue {
    :time(second) => second
    :temperature(degrees) => degrees
    :crack(delay) => delay
  }
}

test "no step's cue moves against the drag" (recipe: Recipe, batch: Batch, which: u8, far: u8) {
  step = Int(which) % (recipe.keyframes.size + 1)
  move = Move(Roast(recipe, batch), step)
  (sooner, later) = (move.by(-Int(far), 0).cues()[step], move.by(far, 0).cues()[step])
  expect number_of(sooner) <= number_of(recipe.cues()[step]) <= number_of(later)
}

test "a step that waits can still be dragged into the roast" {
  roast = Roast(recipe_of([(:time(900), :air, 50)], :time(400)), light)
  expect Move(roast, 0).by(-30, 0).keyframes[0].cue == :time(370)
}
