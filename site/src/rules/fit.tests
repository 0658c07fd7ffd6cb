import ./examples { by_the_beans, by_the_clock, first_plan, house, recipes }
import ./model { Model }
import ./recipe { Recipe }
import ./samples { light, recipe_of }

// Returns the drum trim and the heat trim that fit one of the first plan's batches to another.
fn fit(recipe: Recipe, batch: Int, to: Int) -> (Int, Int)? {
  trims = try closest_trims(Roast(recipe, first_plan.batches[to]), first_plan.batches[batch])
  (trims.drum, trims.heat)
}

test "the first plan's batches are fitted to each other" {
  expect fit(house, 0, 1) == (-20, -5) and fit(house, 2, 1) == (20, 15)
  expect fit(by_the_beans, 0, 2) == (-35, -17) and fit(by_the_beans, 1, 2) == (-15, -11)
}

test "a drum trim that would change nothing isn't taken" {
  expect fit(Recipe { ..by_the_beans, preheat: 250 }, 2, 1) == (0, 17)
}

test "a batch's twin needs no trims, whatever it had" {
  twin = Batch { ..light, id: 1, trims: Trims { drum: 40, heat: -30 } }
  expect closest_trims(Roast(recipe_of([], :crack(60)), light), twin) == Trims {}
}

test "a batch that can't crack in time has no fit" {
  heaviest = Batch { ..light, grams: 600, moisture: 150 }
  expect closest_trims(Roast(by_the_clock, first_plan.batches[1]), heaviest) is none
}

test "the fit is the one that the plain model finds" {
  set_time_limit(120s)
  (recipe, grams) = (each(recipes), each(100, 330, 600))
  followed = Batch { ..light, grams: 280, trims: Trims { drum: 10, heat: 8 } }
  batch = Batch { ..light, id: 1, grams, moisture: 130 }
  expect closest_trims(Roast(recipe, followed), batch) == Model(recipe, followed).fit(batch)
}
