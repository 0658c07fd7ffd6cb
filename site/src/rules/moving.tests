import random
import ./batch { Batch }
import ./samples { draw_mixed_roast, expect_well_listed, ids, light, recipe_of }

test "a step lands where it's put, though it used to bend the curve there" {
  // With the heat off from 100 °C, the drawn curve is far too cool to say what 5:00 means.
  roast = Roast(recipe_of([(:temperature(100), :heat, 0)], :time(600)), light)
  moved = Roast(Move(roast, 0).by(300 - place_of(roast, 0), 0), light)
  expect 295 <= place_of(moved, 0) <= 300
}

test "the drop can be moved past the end of the roast" {
  roast = Roast(recipe_of([], :crack(30)), light)
  expect Move(roast, 0).by(45, 20).drop == :crack(75)
  expect Move(roast, 0).by(-200, 0).drop == :crack(0)
}

test "a step that waits on a crack that never comes keeps its delay" {
  roast = Roast(recipe_of([(:crack(40), :air, 95)], :time(100)), light)
  keyframe = Move(roast, 0).by(-50, 20).keyframes[0]
  expect keyframe.cue == :crack(40) and keyframe.level == 100
}

test "a move changes no other step" (
  recipe: Recipe,
  batch: Batch,
  which: u8,
  seconds: i16,
  percent: i8,
) {
  step = Int(which) % (recipe.keyframes.size + 1)
  move = Move(Roast(recipe, batch), step)
  expect move.by(0, 0) == recipe

  moved = move.by(seconds, percent)
  for other, keyframe in recipe.keyframes {
    expect other == step or moved.keyframes[other] == keyframe
  }

  expect step == recipe.drop_step() or moved.drop == recipe.drop
  expect move.settled(moved).keyframes.size == recipe.keyframes.size
}

fn dragged(times: [Int], step: Size, to: Int) -> List<Size> {
  roast = Roast(recipe_of(times.map(at => (:time(at), :air, 50)), :time(400)), light)
  move = Move(roast, step)
  ids(move.settled(move.by(to - times[step], 0)))
}

test "a keyframe moves in the list when it's taken past another, and not when it's level with it" {
  expect dragged([100, 200, 300], 0, 201) == [1, 0, 2]
  expect dragged([100, 200, 300], 0, 200) == [0, 1, 2]
  expect dragged([100, 200, 300], 2, 99) == [2, 0, 1]
  expect dragged([100, 200, 300], 2, 100) == [0, 2, 1]
}

test "a keyframe that was out of order already stays where it's listed" {
  expect dragged([200, 100, 300], 0, 350) == [0, 1, 2]
  expect dragged([200, 100, 300], 1, 50) == [0, 1, 2]
}

// In `dragged` the drop is at 400, so the keyframes at 900 wait.
test "a keyframe that passes another goes above just those that would wait directly above it" {
  expect dragged([100, 900, 200, 900, 900, 300], 0, 250) == [1, 2, 0, 3, 4, 5]
  expect dragged([900, 100, 200], 2, 50) == [2, 0, 1]
  expect dragged([200, 900, 100], 2, 250) == [0, 2, 1]
  expect dragged([100, 900, 200], 2, 150) == [0, 1, 2]
}

test "a keyframe that's brought in from waiting goes above those that still wait" {
  roast = Roast(recipe_of([100, 800, 900].map(at => (:time(at), :air, 50)), :time(400)), light)
  move = Move(roast, 2)
  expect ids(move.settled(move.by(-30, 0))) == [0, 2, 1]
  expect ids(move.settled(move.nudged(-100, 0))) == [0, 2, 1]
  expect ids(move.settled(move.nudged(-99, 0))) == [0, 1, 2]
}

test "a keyframe goes above one that it passes, though that one then never fires" {
  recipe = recipe_of([(:temperature(170), :air, 50), (:time(390), :heat, 0)], :time(400))
  move = Move(Roast(recipe, light), 1)
  settled = move.settled(move.by(-330, 0))
  expect ids(settled) == [1, 0] and Roast(settled, light).fired_at(1) is none
}

test "a change of level passes nothing, even if it lets a waiting keyframe fire" {
  recipe = recipe_of([(:temperature(170), :air, 50), (:time(60), :heat, 0)], :time(400))
  move = Move(Roast(recipe, light), 1)
  settled = move.settled(move.by(0, 100))
  expect ids(settled) == [0, 1] and Roast(settled, light).fired_at(0) is not none
}

// The ids of the keyframes that fire ahead of this one, or none if it waits. In a drawn roast, a
// keyframe's id is its step.
fn ids_ahead(roast: Roast, step: Size) -> List<Size>? {
  turns = firing_ids(roast.recipe, roast).sorted_by(id => roast.fired_at(id) else panic("it fires"))
  turns[..try turns.find(step)].sorted()
}

fn firing_ids(recipe: Recipe, roast: Roast) -> List<Size> {
  ids(recipe).filter(id => roast.fired_at(id) is not none)
}

test "the list follows a keyframe just when it passes others or stops waiting" (seed: u64) {
  var chance = random.new(seed)
  for _ in 0..10 {
    roast = draw_mixed_roast(edit chance)
    step = chance.below(roast.recipe.keyframes.size)
    move = Move(roast, step)
    (far, higher) = (chance.below(21) - 10, 50 * chance.below(5) - 100)
    moved = if chance.below(2) == 0 { move.by(20 * far, higher) } else { move.nudged(far, higher) }
    (settled, after) = (move.settled(moved), Roast(moved, light))
    expect ids(settled).filter(id => id != step) == ids(moved).filter(id => id != step)

    if after.fired_at(step) is none or ids_ahead(after, step) == ids_ahead(roast, step) {
      expect settled == moved
    } else if is_out_of_order(roast, step) {
      expect firing_ids(settled, after) == firing_ids(moved, after)
      place = ids(settled).find(step) else panic("it's listed")
      expect place == 0 or after.fired_at(ids(settled)[place - 1]) is not none
    } else {
      expect_well_listed(settled, moved, step)
    }
  }
}

test "a notch is five seconds or a degree, and stops at each cue's limits" {
  cues: List<Cue> = [:time(100), :temperature(100), :crack(10)]
  roast = Roast(recipe_of(cues.map(cue => (cue, :air, 50)), :time(600)), light)
  for (notches, expected) in [
    (1, [Cue.time(105), :temperature(101), :crack(15)]),
    (-999, [Cue.time(0), :temperature(30), :crack(0)]),
    (999, [Cue.time(1200), :temperature(250), :crack(1200)]),
  ] {
    expect [0, 1, 2].map(step => Move(roast, step).nudged(notches, 0).keyframes[step].cue)
      == expected
  }
}

// Of two cues of one kind, the one with the greater number comes no sooner in any batch.
fn number_of(cue: Cue) -> Int {
  match cue {
    :time(second) => second
    :temperature(degrees) => degrees
    :crack(delay) => delay
  }
}

test "no step's cue moves against the drag" (recipe: Recipe, batch: Batch, which: u8, far: u8) {
  step = Int(which) % (recipe.keyframes.size + 1)
  move = Move(Roast(recipe, batch), step)
  (sooner, later) = (move.by(-Int(far), 0).cues()[step], move.by(far, 0).cues()[step])
  expect number_of(sooner) <= number_of(recipe.cues()[step]) <= number_of(later)
}

test "a step that waits can still be dragged into the roast" {
  roast = Roast(recipe_of([(:time(900), :air, 50)], :time(400)), light)
  expect Move(roast, 0).by(-30, 0).keyframes[0].cue == :time(370)
}
