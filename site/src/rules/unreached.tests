fn unreached(cues: List<Cue>, degrees: [Int]) -> List<Unreached> {
  var log = Sequencer(cues, 196_00)
  for reading in degrees { _ = log.tick(reading * 100) }

  find_unreached(log)
}

test "a roast that gets everywhere has nothing to report" {
  expect unreached([:time(1), :temperature(150), :crack(0)], [20, 196]) == []
}

test "yellowing and first crack are missed even if no step waits on them" {
  expect unreached([:time(0)], [20, 149]) == [
    Unreached { milestone: :temperature(150), waiting: [] },
    Unreached { milestone: :crack(0), waiting: [] },
  ]
}

test "steps are listed under the milestone that they share" {
  cues: List<Cue> = [
    :temperature(180), :crack(20), :time(9), :temperature(180), :crack(0), :time(1),
  ]
  expect unreached(cues, [20, 170]) == [
    Unreached { milestone: :crack(0), waiting: [1, 4] },
    Unreached { milestone: :temperature(180), waiting: [0, 3] },
    Unreached { milestone: :time(9), waiting: [2] },
  ]
}

test "if the beans cracked, it's the delay that never ran out" {
  expect unreached([:crack(1), :crack(2)], [196, 197])
    == [Unreached { milestone: :crack(2), waiting: [1] }]
}
