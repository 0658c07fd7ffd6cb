import ./samples { heavy, light, recipe_of }

test "the spread is between the lightest batch and the darkest, wherever they're listed" {
  roasts = [(light, 300), (light, 900), (heavy, 0), (heavy, 300)].map(
    ((batch, drop)) => Roast(recipe_of([], :time(drop)), batch)
  )
  expect color_spread(roasts) == 100
  expect color_spread(roasts[..1]) == 0
}
