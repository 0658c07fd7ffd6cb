import random
import ./batch { Batch }
import ./examples { by_the_clock, first_plan }
import ./model { Model, Trouble }
import ./order { find_jumps }
import ./samples { draw_roast, light, recipe_of }

// In this batch the beans are at 164.96 °C at 5:00, and crack at 7:56.
fn la_loma() -> Roast { Roast(first_plan.recipe, first_plan.batches[1]) }

test "a moment can be named by each kind of cue" {
  expect Anchor.all.map(anchor => cue_at(la_loma(), anchor, 300))
    == [:time(300), :temperature(164), :crack(0)]
  expect cue_at(la_loma(), :crack, 500) == :crack(24)
  expect cue_at(la_loma(), :temperature, 0) == :temperature(30)
}

test "the natural cue is a temperature, and then first crack" {
  expect [0, 300, 476, 500].map(second => natural_cue(la_loma(), second))
    == [:time(0), :temperature(164), :crack(0), :crack(24)]
}

test "beans that are cooling have no milestone to offer" {
  roast = Roast(recipe_of([(:time(30), :heat, 0)], :time(1200)), light)
  expect natural_cue(roast, 1100) == :time(1100)
}

test "a degree that the beans passed over twenty seconds ago doesn't mark the moment" {
  roast = Roast(recipe_of([(:time(30), :heat, 0)], :time(1200)), light)
  peak = (roast.log.temperatures.max() else 0) / 100
  reached = roast.log.temperatures.find_where(it => it >= 100 * peak) else panic("it's the peak")
  expect natural_cue(roast, reached + 20) == :temperature(peak)
  expect natural_cue(roast, reached + 21) == :time(reached + 21)
}

test "a step that never fires keeps its cue, whichever way the recipe is tied" {
  roast = Roast(recipe_of([(:time(900), :air, 1), (:temperature(250), :air, 2)], :crack(30)), light)
  expect tied_to_beans(roast).keyframes == roast.recipe.keyframes
  expect tied_to_clock(roast).keyframes == roast.recipe.keyframes
}

test "tying a recipe to the clock doesn't change that batch's roast" (
  recipe: Recipe,
  batch: Batch,
) {
  roast = Roast(recipe, batch)
  expect Roast(tied_to_clock(roast), batch).readings == roast.readings
}

test "a recipe that's tied to the clock and then the beans is nearly as it was" {
  by_clock = Roast(tied_to_clock(la_loma()), first_plan.batches[1])
  expect by_clock.log.cues == [120, 242, 330, 374, 476, 506, 576].map(second => Cue.time(second))
  expect tied_to_beans(by_clock).cues() == [
    :temperature(104), :temperature(150), :temperature(171), :temperature(180), :crack(0),
    :crack(30), :crack(100),
  ]
}

test "a roast that only just cracks is still dropped once it's tied to the beans" {
  roast = Roast(recipe_of([(:time(330), :heat, 20)], :time(540)), light)
  expect 520 <= Roast(tied_to_beans(roast), light).duration() <= 560
}

test "tying a recipe to the beans keeps that batch's timing and order" (seed: u64) {
  var chance = random.new(seed)
  for _ in 0..5 {
    roast = draw_roast(edit chance)
    (before, after) = (roast.log, Roast(tied_to_beans(roast), light).log)
    moments = after.fired_at + [after.first_crack]
    for i, moment in before.fired_at + [before.first_crack] {
      expect ((moment else -999) - (moments[i] else -999)).abs() <= 20
    }

    expect find_jumps(after.fired_at) == find_jumps(before.fired_at)
  }
}

test "tying a recipe to the beans gives that batch no more findings of any kind" (seed: u64) {
  var chance = random.new(seed)
  roast = draw_roast(edit chance)
  before = Model(roast.recipe, light).report()
  after = Model(tied_to_beans(roast), light).report()
  for kind in Trouble.all {
    expect after.count(entry => entry.kind == kind) <= before.count(entry => entry.kind == kind)
  }
}

test "a tie may bring back a finding that the batch had before the press" {
  // The first tie parts the two keyframes, and the second has one overridden again.
  roast = Roast(recipe_of([(:time(180), :heat, 50), (:time(180), :heat, 30)], :time(303)), light)
  expect tied_to_beans(roast).cues() == [131, 131, 158].map(degrees => Cue.temperature(degrees))
}

test "each step of a sound recipe is tied to the beans, whichever batch is followed" {
  for batch in first_plan.batches {
    expect tied_to_beans(Roast(by_the_clock, batch)).cues().all(cue => cue is not :time(_))
  }
}
