// Returns the steps that fire in each second, for beans that crack at 196 °C.
fn firings(cues: List<Cue>, degrees: [Int]) -> List<List<Size>> {
  var sequencer = Sequencer(cues, 196_00)
  var seconds = List<List<Size>>()
  for reading in degrees { seconds.push(sequencer.tick(reading * 100)) }

  seconds
}

test "each kind of cue fires in the second that it comes" {
  cues: List<Cue> = [:crack(1), :time(0), :temperature(150), :crack(0)]
  expect firings(cues, [20, 149, 150, 196, 197, 198]) == [[1], [], [2], [3], [0], []]
}

test "beans that cool and heat up again don't fire a step twice" {
  cues: List<Cue> = [:temperature(150), :crack(0)]
  expect firings(cues, [151, 140, 197, 140, 197]) == [[0], [], [1], [], []]
}

test "a delay counts from first crack, even if the beans then cool" {
  expect firings([:crack(2)], [196, 180, 170, 197]) == [[], [], [0], []]
}

test "steps that come together fire in the recipe's order" {
  cues: List<Cue> = [:temperature(180), :time(1), :temperature(100)]
  expect firings(cues, [20, 190]) == [[], [0, 1, 2]]
}

test "a step whose milestone never comes never fires" {
  expect firings([:time(3), :temperature(196), :crack(0)], [20, 195, 195]) == [[], [], []]
}
