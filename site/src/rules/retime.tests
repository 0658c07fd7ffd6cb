import ./examples { first_plan }
import ./samples { light, recipe_of }

// In this batch the beans are at 164.96 °C at 5:00, and crack at 7:56.
fn la_loma() -> Roast { Roast(first_plan.recipe, first_plan.batches[1]) }

test "a moment can be named by each kind of cue" {
  expect Anchor.all.map(anchor => cue_at(la_loma(), anchor, 300))
    == [:time(300), :temperature(164), :crack(0)]
  expect cue_at(la_loma(), :crack, 500) == :crack(24)
  expect cue_at(la_loma(), :temperature, 0) == :temperature(30)
}

test "a new keyframe's cue is the clock, then a temperature, and then first crack" {
  expect [0, 300, 476, 500].map(second => new_keyframe_cue(la_loma(), second))
    == [:time(0), :temperature(164), :crack(0), :crack(24)]
}

test "beans that are cooling have no milestone to offer" {
  roast = Roast(recipe_of([(:time(30), :heat, 0)], :time(1200)), light)
  expect bean_milestone(roast, 1100) is none and new_keyframe_cue(roast, 1100) == :time(1100)
}

test "a degree that the beans passed over twenty seconds ago doesn't mark the moment" {
  roast = Roast(recipe_of([(:time(30), :heat, 0)], :time(1200)), light)
  peak = (roast.log.temperatures.max() else 0) / 100
  reached = roast.log.temperatures.find_where(it => it >= 100 * peak) else panic("it's the peak")
  expect bean_milestone(roast, reached + 20)
    == Milestone { cue: :temperature(peak), comes_at: reached }
  expect new_keyframe_cue(roast, reached + 21) == :time(reached + 21)
}
