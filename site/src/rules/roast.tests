import ./recipe { Control }
import ./samples { heavy, light, recipe_of }

test "the clock is the same for every batch, and a temperature isn't" {
  recipe = recipe_of([(:time(120), :air, 50), (:temperature(150), :heat, 60)], :crack(60))
  (small, large) = (Roast(recipe, light), Roast(recipe, heavy))
  expect small.fired_at(0) == 120 and large.fired_at(0) == 120

  sooner = small.fired_at(1) else panic("the light batch gets to 150 °C")
  later = large.fired_at(1) else panic("the heavy batch gets to 150 °C")
  expect sooner < later
  expect large.at(later - 1).beans < 150_00 <= large.at(later).beans
  expect (large.at(later - 1).heat, large.at(later).heat) == (80, 60)
}

test "of two changes to a control in one second, the later in the recipe wins" {
  roast = Roast(recipe_of([(:time(10), :heat, 20), (:time(10), :heat, 55)], :time(20)), light)
  expect roast.at(10).heat == 55
}

test "a roast can be dropped as it begins" {
  roast = Roast(recipe_of([(:time(0), :heat, 5), (:time(1), :air, 5)], :time(0)), light)
  expect roast.duration() == 0 and roast.rise(0) == 0 and not roast.is_cut_off()
  expect roast.log.fired_at == [some(0), none, some(0)]
}

test "a roast whose drop never comes is cut off at twenty minutes" {
  roast = Roast(recipe_of([(:time(60), :heat, 0)], :crack(0)), heavy)
  expect roast.is_cut_off() and roast.duration() == 1200
}

test "the rate of rise is twice what the last half minute gained" {
  roast = Roast(recipe_of([], :time(300)), light)
  expect roast.rise(100) == 2 * (roast.at(100).beans - roast.at(70).beans)
  expect roast.rise(10) == 6 * (roast.at(10).beans - 20_00)
  expect roast.rise(320) == roast.rise(300)
}

fn with_trim(roast: Roast, control: Control, level: Int) -> Int {
  if control is :air or level == 0 { return level }
  min(max(level + roast.batch.trims.heat, 0), 100)
}

// Works a control's level out afresh, from the keyframes that had fired by then.
fn replayed_level(roast: Roast, control: Control, now: Int) -> Int {
  var changes = List<(Int, Int, Int)>()
  for step, keyframe in roast.recipe.keyframes {
    if keyframe.control == control and roast.fired_at(step) is some(second) and second <= now {
      changes.push((second, with_trim(roast, control, keyframe.level), keyframe.glide))
    }
  }

  changes.sort_by(change => change.0)
  var level =
    with_trim(roast, control, if control is :heat { roast.recipe.heat } else { roast.recipe.air })
  for i, (start, target, glide) in changes {
    elapsed = (changes.get(i + 1)?.0 else now) - start
    level = if elapsed >= glide { target } else { level + (target - level) * elapsed / glide }
  }

  level
}

test "the controls follow just the keyframes that have fired" (recipe: Recipe, batch: Batch) {
  roast = Roast(Recipe { ..recipe, drop: :time(600) }, batch)
  for now in 0..=600 {
    expect roast.at(now).heat == replayed_level(roast, :heat, now)
    expect roast.at(now).air == replayed_level(roast, :air, now)
  }
}
