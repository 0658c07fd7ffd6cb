import ./samples { light, recipe_of }

fn times(figures: Figures) -> List<Int?> { figures.lines.map(line => line.firing?.second) }

fn lengths(row: Outcome) -> List<Int> {
  [row.drying.seconds, row.browning.seconds, row.development.seconds, row.total]
}

test "no time is rounded down, and steps that come to share one stay in the order that they fire" {
  recipe = recipe_of([0, 64, 61, 65, 66, 69].map(at => (:time(at), :air, 50)), :time(67))
  figures = rounded_figures(Roast(recipe, light))
  expect figures.lines.map(line => Int(line.step)) == [0, 2, 1, 3, 4, 6, 5]
  expect times(figures) == [some(0), some(65), some(65), some(65), some(70), some(70), none]
  expect figures.first_crack is none and lengths(figures.row) == [70, 0, 0, 70]
}

test "a roast is never rounded past the charge or the time limit" {
  for (drop, shown) in [(0, 0), (1, 5), (1196, 1200), (1200, 1200)] {
    figures = rounded_figures(Roast(recipe_of([], :time(drop)), light))
    expect times(figures) == [some(shown)] and figures.row.total == shown
  }
}

test "phases that would each round the same way still add up" {
  row = Outcome {
    ..outcome(Roast(recipe_of([], :time(0)), light)),
    drying: Span { seconds: 203, percent: 40 },
    browning: Span { seconds: 203, percent: 40 },
    development: Span { seconds: 103, percent: 20 },
    total: 509,
  }

  expect lengths(rounded_row(row)) == [205, 205, 100, 510]
}
