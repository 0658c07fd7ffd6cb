import random
import ./batch { Batch }
import ./editing { with_keyframe }
import ./moving { Move }
import ./order { find_jumps }
import ./samples { draw_mixed_roast, ids, light, recipe_of, three_keyframes }

// Expects of a keyframe that has been given a new place that none waits directly above it, and that
// it's in order with the rest, if they're in order themselves. Order goes by how `unlisted` roasts,
// which has the keyframe in its old place. A keyframe's id is its step there.
fn expect_well_listed(recipe: Recipe, unlisted: Recipe, id: Size) {
  step = recipe.keyframes.find_where(keyframe => keyframe.id == id) else panic("it's listed")
  expect step == 0 or Roast(recipe, light).fired_at(step - 1) is not none

  roast = Roast(unlisted, light)
  with_it = recipe.keyframes.filter_map(it => roast.fired_at(it.id))
  without = recipe.keyframes.filter(it => it.id != id).filter_map(it => roast.fired_at(it.id))
  expect with_it == with_it.sorted() or without != without.sorted()
}

test "a new keyframe goes among the others by when it fires" {
  (recipe, id) = with_keyframe(Roast(three_keyframes, light), :heat, 100, 70)
  expect id == 3 and ids(recipe) == [0, 3, 1, 2]
  expect recipe.keyframes[1].cue is :temperature(_)
}

test "a new keyframe is listed where it fires, and not under one that waits" (seed: u64) {
  var chance = random.new(seed)
  for _ in 0..5 {
    roast = draw_mixed_roast(edit chance)
    (recipe, id) = with_keyframe(roast, :heat, 10 * chance.below(60), 50 * chance.below(3))
    expect recipe.keyframes.filter(keyframe => keyframe.id != id) == roast.recipe.keyframes
    unlisted = Recipe { ..recipe, keyframes: recipe.keyframes.sorted_by(keyframe => keyframe.id) }
    expect_well_listed(recipe, unlisted, id)
  }
}

test "a new keyframe stays below one that waited, if its own place in the list lets that fire" {
  // At the end of the list it would have the last word at 0:00, and keep the heat off.
  recipe = recipe_of(
    [(:temperature(170), :air, 50), (:time(300), :air, 40), (:time(0), :heat, 100)],
    :time(400),
  )
  (added, _) = with_keyframe(Roast(recipe, light), :heat, 0, 0)
  expect ids(added) == [0, 3, 1, 2] and Roast(added, light).fired_at(0) is not none
}

test "a keyframe that has been delayed moves down the list" {
  var recipe = three_keyframes
  recipe.set_cue(0, :crack(10))
  expect ids(relisted(Roast(recipe, light), 0)) == [1, 2, 0]
}

fn dragged(times: [Int], step: Size, to: Int) -> List<Size> {
  roast = Roast(recipe_of(times.map(at => (:time(at), :air, 50)), :time(400)), light)
  move = Move(roast, step)
  ids(move.settled(move.by(to - times[step], 0)))
}

test "a keyframe moves in the list when it's taken past another, and not when it's level with it" {
  expect dragged([100, 200, 300], 0, 201) == [1, 0, 2]
  expect dragged([100, 200, 300], 0, 200) == [0, 1, 2]
  expect dragged([100, 200, 300], 2, 99) == [2, 0, 1]
  expect dragged([100, 200, 300], 2, 100) == [0, 2, 1]
}

test "a keyframe that was out of order already stays where it's listed" {
  expect dragged([200, 100, 300], 0, 350) == [0, 1, 2]
  expect dragged([200, 100, 300], 1, 50) == [0, 1, 2]
}

// In `dragged` the drop is at 400, so the keyframes at 900 wait.
test "a keyframe that passes another goes above just those that would wait directly above it" {
  expect dragged([100, 900, 200, 900, 900, 300], 0, 250) == [1, 2, 0, 3, 4, 5]
  expect dragged([900, 100, 200], 2, 50) == [2, 0, 1]
  expect dragged([200, 900, 100], 2, 250) == [0, 2, 1]
  expect dragged([100, 900, 200], 2, 150) == [0, 1, 2]
}

test "a keyframe that's brought in from waiting goes above those that still wait" {
  roast = Roast(recipe_of([100, 800, 900].map(at => (:time(at), :air, 50)), :time(400)), light)
  move = Move(roast, 2)
  expect ids(move.settled(move.by(-30, 0))) == [0, 2, 1]
  expect ids(move.settled(move.nudged(-100, 0))) == [0, 2, 1]
  expect ids(move.settled(move.nudged(-99, 0))) == [0, 1, 2]
}

test "a keyframe goes above one that it passes, though that one then never fires" {
  recipe = recipe_of([(:temperature(170), :air, 50), (:time(390), :heat, 0)], :time(400))
  move = Move(Roast(recipe, light), 1)
  settled = move.settled(move.by(-330, 0))
  expect ids(settled) == [1, 0] and Roast(settled, light).fired_at(1) is none
}

test "a change of level passes nothing, even if it lets a waiting keyframe fire" {
  recipe = recipe_of([(:temperature(170), :air, 50), (:time(60), :heat, 0)], :time(400))
  move = Move(Roast(recipe, light), 1)
  settled = move.settled(move.by(0, 100))
  expect ids(settled) == [0, 1] and Roast(settled, light).fired_at(0) is not none
}

// The ids of the keyframes that fire ahead of this one, or none if it waits. In a drawn roast, a
// keyframe's id is its step.
fn ids_ahead(roast: Roast, step: Size) -> List<Size>? {
  turns = firing_ids(roast.recipe, roast).sorted_by(id => roast.fired_at(id) else panic("it fires"))
  turns[..try turns.find(step)].sorted()
}

fn firing_ids(recipe: Recipe, roast: Roast) -> List<Size> {
  ids(recipe).filter(id => roast.fired_at(id) is not none)
}

test "the list follows a keyframe just when it passes others or stops waiting" (seed: u64) {
  var chance = random.new(seed)
  for _ in 0..10 {
    roast = draw_mixed_roast(edit chance)
    step = chance.below(roast.recipe.keyframes.size)
    move = Move(roast, step)
    (far, higher) = (chance.below(21) - 10, 50 * chance.below(5) - 100)
    moved = if chance.below(2) == 0 { move.by(20 * far, higher) } else { move.nudged(far, higher) }
    (settled, after) = (move.settled(moved), Roast(moved, light))
    expect ids(settled).filter(id => id != step) == ids(moved).filter(id => id != step)

    if after.fired_at(step) is none or ids_ahead(after, step) == ids_ahead(roast, step) {
      expect settled == moved
    } else if is_out_of_order(roast, step) {
      expect firing_ids(settled, after) == firing_ids(moved, after)
      place = ids(settled).find(step) else panic("it's listed")
      expect place == 0 or after.fired_at(ids(settled)[place - 1]) is not none
    } else {
      expect_well_listed(settled, moved, step)
    }
  }
}

test "sorting by a batch leaves nothing out of order in it" (recipe: Recipe, batch: Batch) {
  roast = Roast(recipe, batch)
  sorted = Roast(in_firing_order(roast), batch)
  expect sorted.readings == roast.readings and find_jumps(sorted.log.fired_at) == []
  expect ids(sorted.recipe).sorted() == ids(recipe).sorted()
}

test "sorting puts the keyframes that never fire last, and keeps ties as they were" {
  recipe = recipe_of(
    [(:time(900), :air, 1), (:time(50), :heat, 2), (:time(50), :heat, 3), (:time(9), :air, 4)],
    :time(60),
  )
  expect ids(in_firing_order(Roast(recipe, light))) == [3, 1, 2, 0]
}
