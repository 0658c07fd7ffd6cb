import ./samples { heavy, light, recipe_of }

test "a cold roast lists what waits on first crack, with the drop" {
  recipe = recipe_of([(:time(200), :heat, 0), (:crack(30), :air, 90)], :crack(60))
  found = findings(Roast(recipe, heavy))
  expect found.map(finding => finding.kind) == [:unreached, :unreached, :stall]
  expect found[0].title == "Never reaches 150 °C" and found[0].steps == []
  expect found[0].detail.ends_with("is cut off at 20:00. No step waits on it.")
  expect found[1].title == "Never reaches first crack"
  expect found[1].steps
    == ["Step 2: Air to 90% at first crack + 0:30", "Step 3: Drop at first crack + 1:00"]
}

test "a step that's passed says when it does come" {
  found = findings(
    Roast(recipe_of([(:temperature(30), :heat, 70), (:time(2), :air, 9)], :crack(0)), light)
  )
  expect found.map(finding => finding.title) == ["Step 2 fires out of order"]
  expect found[0].steps == ["Step 1: Heat to 70% at 30 °C, which comes at 0:12"]
}

test "a roast that's left too long is reported from the second that it burns" {
  roast = Roast(recipe_of([], :time(900)), light)
  [finding] = findings(roast) else panic("there's one finding")
  expect finding.kind == :burnt and finding.title == "Burns at {clock(finding.second)}"
  expect finding.detail
    == "The beans are black, at {degrees(roast.readings[finding.second].beans)}. Drop them sooner."
  expect roast.at(finding.second - 1).darkness == 95 and roast.at(finding.second).darkness == 96
}

fn lines(finding: Finding) -> List<Text> { [finding.title, finding.detail] + finding.steps }

test "an early drop names every step that it leaves waiting, and isn't called cut off" {
  recipe = recipe_of(
    [(:crack(0), :heat, 50), (:time(60), :air, 40), (:crack(30), :air, 90), (:crack(9), :heat, 30)],
    :time(300),
  )
  expect findings(Roast(recipe, heavy)).flat_map(lines) == [
    "Never reaches 150 °C",
    "It peaks at 139.0 °C, and is dropped at 5:00. No step waits on it.",
    "Never reaches first crack",
    "It peaks at 139.0 °C, and is dropped at 5:00. Left waiting:",
    "Step 1: Heat to 50% at first crack",
    "Step 3: Air to 90% at first crack + 0:30",
    "Step 4: Heat to 30% at first crack + 0:09",
  ]
}

test "a drop at 20:00 isn't a cutoff, and beans that have cooled peaked before it" {
  roast = Roast(recipe_of([(:time(200), :heat, 0)], :time(1200)), heavy)
  peak = roast.readings.max_by(reading => reading.beans) else panic("there's a reading")
  expect peak.beans > roast.at_drop().beans + 10_00
  expect findings(roast)[0].detail
    == "It peaks at {degrees(peak.beans)}, and is dropped at 20:00. No step waits on it."
}

test "a step that passes several names them all" {
  recipe = recipe_of(
    [
      (:time(100), :heat, 70),
      (:temperature(100), :air, 40),
      (:crack(0), :air, 90),
      (:time(30), :heat, 90),
    ],
    :crack(30),
  )
  expect findings(Roast(recipe, light)).flat_map(lines) == [
    "Step 4 fires out of order",
    "Heat to 90% at 0:30 fires at 0:30, ahead of:",
    "Step 1: Heat to 70% at 1:40",
    "Step 2: Air to 40% at 100 °C, which comes at 1:47",
    "Step 3: Air to 90% at first crack, which comes at 7:23",
  ]
}

test "beans that stall twice have a finding for each time" {
  recipe = recipe_of(
    [(100, 0), (300, 100), (450, 0), (650, 100)].map(((at, level)) => (:time(at), :heat, level)),
    :crack(30),
  )
  expect findings(Roast(recipe, light)).flat_map(lines) == [
    "Stalls from 4:09 to 5:29",
    "The beans only go from 132.4 °C to 134.4 °C, and may taste baked.",
    "Stalls from 8:45 to 11:35",
    "The beans fall from 165.7 °C to 163.6 °C, and may taste baked.",
  ]
}

// These beans are back where their stall began at 5:44, less a few hundredths of a degree.
test "beans aren't said to fall from a temperature to the same one" {
  recipe = recipe_of([(:time(100), :heat, 0)], :time(0))
  details = List
    .filled_by(60, extra => Recipe { ..recipe, drop: :time(320 + extra) })
    .flat_map(it => findings(Roast(it, light)).filter(finding => finding.kind == :stall))
    .map(finding => finding.detail)
  for detail in details {
    figures = detail.words().list().filter_map(word => word.to_float())
    expect detail.starts_with("The beans fall from") == (figures[1] < figures[0])
  }

  expect Set.of(details.map(detail => detail.contains("fall"))).size == 2
}

test "each wasted keyframe has one finding, after those out of order" {
  recipe = recipe_of(
    [
      (:time(500), :air, 10),
      (:time(60), :heat, 20),
      (:time(60), :heat, 30),
      (:time(60), :air, 40),
      (:time(60), :heat, 80),
      (:time(500), :air, 50),
    ],
    :time(500),
  )
  found = findings(Roast(recipe, light))
  expect found[..4].all(finding => finding.kind == :out_of_order)
  expect found[4..].flat_map(lines) == [
    "Step 1 fires with the drop",
    "Air to 10% at 8:20 fires at 8:20, just as the beans come out.",
    "Step 2 is overridden",
    "Heat to 20% at 1:00 fires at 1:00, and gives way in that second to:",
    "Step 5: Heat to 80% at 1:00",
    "Step 3 is overridden",
    "Heat to 30% at 1:00 fires at 1:00, and gives way in that second to:",
    "Step 5: Heat to 80% at 1:00",
    "Step 6 fires with the drop",
    "Air to 50% at 8:20 fires at 8:20, just as the beans come out.",
  ]
}

test "keyframes that never fire aren't wasted, and a cutoff isn't a drop" {
  recipe = recipe_of(
    [(:time(0), :heat, 0), (:time(1200), :air, 9), (:crack(0), :air, 1), (:crack(0), :air, 2)],
    :crack(0),
  )
  expect findings(Roast(recipe, light)).map(finding => finding.kind)
    == [:unreached, :unreached, :stall]
}
