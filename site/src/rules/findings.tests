import ./samples { heavy, light, recipe_of }

test "a cold roast lists what waits on first crack, with the drop" {
  recipe = recipe_of([(:time(200), :heat, 0), (:crack(30), :air, 90)], :crack(60))
  found = findings(Roast(recipe, heavy))
  expect found.map(finding => finding.kind) == [:unreached, :unreached, :stall]
  expect found[0].title == "Never reaches 150 °C" and found[0].steps == []
  expect found[0].detail.ends_with("is cut off at 20:00. No step waits on it.")
  expect found[1].title == "Never reaches first crack"
  expect found[1].steps
    == ["Step 2: Air to 90% at first crack + 0:30", "Step 3: Drop at first crack + 1:00"]
}

test "a step that's passed says when it does come" {
  found = findings(
    Roast(recipe_of([(:temperature(30), :heat, 70), (:time(2), :air, 9)], :crack(0)), light)
  )
  expect found.map(finding => finding.title) == ["Step 2 fires out of order"]
  expect found[0].steps == ["Step 1: Heat to 70% at 30 °C, which comes at 0:12"]
}

test "a roast that's left too long is reported from the second that it burns" {
  roast = Roast(recipe_of([], :time(900)), light)
  [finding] = findings(roast) else panic("there's one finding")
  expect finding.kind == :burnt
  expect roast.at(finding.second - 1).darkness == 95 and roast.at(finding.second).darkness == 96
}
