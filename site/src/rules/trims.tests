import ./batch { Batch }
import ./roast { Roast }
import ./samples { light, recipe_of }

test "a heat trim is held within 0 to 100, and leaves the air and a burner that's off alone" {
  recipe = recipe_of(
    [(:time(10), :heat, 0), (:time(20), :heat, 1), (:time(30), :heat, 95), (:time(40), :air, 50)],
    :time(60),
  )
  for (heat, levels) in [(30, [100, 0, 31, 100, 100]), (-30, [50, 0, 0, 65, 65])] {
    roast = Roast(recipe, Batch { ..light, trims: Trims { heat } })
    expect [0, 10, 20, 30, 40].map(second => Int(roast.at(second).heat)) == levels
    expect roast.at(0).air == 30 and roast.at(40).air == 50 and roast.recipe == recipe
  }
}

test "a drum trim is held within 100 to 250" {
  for (preheat, drum, charge) in [
    (200, 15, 215), (200, -40, 160), (230, 40, 250), (110, -15, 100),
  ] {
    recipe = Recipe { ..recipe_of([], :time(0)), preheat }
    expect Roast(recipe, Batch { ..light, trims: Trims { drum } }).at(0).drum == 100 * charge
  }
}

test "a batch roasts as it would with no trims, if they were written into the recipe" (
  recipe: Recipe,
  batch: Batch,
) {
  plain = Roast(trimmed(recipe, batch.trims), Batch { ..batch, trims: no_trims })
  expect Roast(recipe, batch).readings == plain.readings
}

test "a level that a batch can have is traced back to the recipe's" (
  trims: Trims,
  control: Control,
  level: Percent,
  usual: Percent,
) {
  wanted = trims.level(control, level)
  expect trims.level(control, trims.recipe_level(control, wanted, usual)) == wanted
  expect trims.recipe_level(control, wanted, level) == level
  expect no_trims.recipe_level(control, level, usual) == level
}

test "a level that a batch can't have gives the nearest that it can" {
  expect [0, 10, 20].map(low => Int(Trims { heat: 30 }.recipe_level(:heat, low, low))) == [0, 0, 1]
  expect Trims { heat: -30 }.recipe_level(:heat, 90, 90) == 100
}
