import random
import ./batch { Batch }
import ./examples { by_the_clock, first_plan, house }
import ./model { Model, Trouble }
import ./samples { draw_roast, light, recipe_of }

test "a step that never fires keeps its cue, whichever way the recipe is tied" {
  roast = Roast(recipe_of([(:time(900), :air, 1), (:temperature(250), :air, 2)], :crack(30)), light)
  expect tied_to_beans(roast).keyframes == roast.recipe.keyframes
  expect tied_to_clock(roast).keyframes == roast.recipe.keyframes
}

test "tying a recipe to the clock doesn't change that batch's roast" (
  recipe: Recipe,
  batch: Batch,
) {
  roast = Roast(recipe, batch)
  expect Roast(tied_to_clock(roast), batch).readings == roast.readings
}

test "a recipe that's tied to the clock and then the beans is nearly as it was" {
  la_loma = first_plan.batches[1]
  by_clock = Roast(tied_to_clock(Roast(house, la_loma)), la_loma)
  expect by_clock.log.cues == [120, 242, 330, 374, 476, 506, 576].map(second => Cue.time(second))
  expect tied_to_beans(by_clock).cues() == [
    :temperature(104), :temperature(150), :temperature(171), :temperature(180), :crack(0),
    :crack(30), :crack(100),
  ]
}

test "a roast that only just cracks is still dropped once it's tied to the beans" {
  roast = Roast(recipe_of([(:time(330), :heat, 20)], :time(540)), light)
  expect 520 <= Roast(tied_to_beans(roast), light).duration() <= 560
}

test "tying a recipe to the beans keeps that batch's timing and order" (seed: u64) {
  var chance = random.new(seed)
  for _ in 0..5 {
    roast = draw_roast(edit chance)
    (before, after) = (roast.log, Roast(tied_to_beans(roast), light).log)
    moments = after.fired_at + [after.first_crack]
    for i, moment in before.fired_at + [before.first_crack] {
      expect ((moment else -999) - (moments[i] else -999)).abs() <= 20
    }

    expect find_jumps(after.fired_at) == find_jumps(before.fired_at)
  }
}

test "tying a recipe to the beans gives that batch no more findings of any kind" (seed: u64) {
  var chance = random.new(seed)
  roast = draw_roast(edit chance)
  before = Model(roast.recipe, light).report()
  after = Model(tied_to_beans(roast), light).report()
  for kind in Trouble.all {
    expect after.count(entry => entry.kind == kind) <= before.count(entry => entry.kind == kind)
  }
}

test "a tie may bring back a finding that the batch had before the press" {
  // The first tie parts the two keyframes, and the second has one overridden again.
  roast = Roast(recipe_of([(:time(180), :heat, 50), (:time(180), :heat, 30)], :time(303)), light)
  expect tied_to_beans(roast).cues() == [131, 131, 158].map(degrees => Cue.temperature(degrees))
}

test "each step of a sound recipe is tied to the beans, whichever batch is followed" {
  for batch in first_plan.batches {
    expect tied_to_beans(Roast(by_the_clock, batch)).cues().all(cue => cue is not :time(_))
  }
}
