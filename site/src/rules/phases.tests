import ./samples { light, recipe_of }

test "the phases change at 150 °C and at first crack" {
  roast = Roast(recipe_of([], :crack(75)), light)
  phases = Phases(roast)
  expect roast.at(phases.drying - 1).beans < 150_00 <= roast.at(phases.drying).beans

  crack = phases.start(:development)
  expect roast.at(crack - 1).beans < 194_80 <= roast.at(crack).beans
  expect phases.development == 75
}

test "a roast that's dropped early has no later phases" {
  expect Phases(Roast(recipe_of([], :time(60)), light))
    == Phases { drying: 60, browning: 0, development: 0, total: 60 }
  expect Phases(Roast(recipe_of([], :time(0)), light)).percent(:drying) == 0
}

test "a phase begins in the second that the one before it ends" {
  phases = Phases { drying: 10, browning: 5, development: 2, total: 17 }
  expect [9, 10, 14, 15, 17].map(second => phases.at(second))
    == [some(:drying), some(:browning), some(:browning), some(:development), none]
}

test "thirds add up to a hundred" {
  phases = Phases { drying: 100, browning: 100, development: 100, total: 300 }
  expect Phase.all.map(phase => phases.percent(phase)) == [33, 34, 33]
}
