import ./batch { Batch }
import ./samples { light, recipe_of }
import ./trims { Trims }

test "ties are in list order, and the steps that never fire come after the drop" {
  recipe = recipe_of(
    [
      (:time(900), :air, 1), (:time(60), :heat, 2), (:crack(0), :air, 3), (:time(9), :heat, 4),
      (:time(9), :air, 5),
    ],
    :time(60),
  )
  lines = sheet_lines(Roast(recipe, Batch { ..light, trims: Trims { heat: 10 } }))
  expect lines.map(
    line => (Int(line.step), Int(line.keyframe?.level else 0), line.firing?.second else -1)
  ) == [(3, 14, 9), (4, 5, 9), (1, 12, 60), (5, 0, 60), (0, 1, -1), (2, 3, -1)]
}
