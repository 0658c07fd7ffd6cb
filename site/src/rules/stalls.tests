// Builds a curve from stretches, each of which lasts some seconds and gains so much in each.
fn curve(stretches: [(Int, Int)]) -> List<Hundredths> {
  var temperatures: List<Hundredths> = [100_00]
  for (seconds, gain) in stretches {
    for _ in 0..seconds {
      temperatures.push(temperatures[temperatures.size - 1] + gain)
    }
  }

  temperatures
}

test "a level stretch is a stall if it lasts half a minute" {
  expect find_stalls(curve([(10, 100), (29, 0), (10, 100)])) == []
  expect find_stalls(curve([(10, 100), (30, 0), (10, 100)])) == [Stall { start: 10, end: 40 }]
}

test "a degree in half a minute is just enough" {
  expect find_stalls(curve([(20, 5), (10, 0)])) == []
  expect find_stalls(curve([(19, 5), (1, 4), (10, 0)])) == [Stall { start: 0, end: 30 }]
}

test "beans that recover for over half a minute and then cool have stalled twice" {
  expect find_stalls(curve([(40, 0), (31, 200), (45, -1)]))
    == [Stall { start: 0, end: 40 }, Stall { start: 71, end: 116 }]
  expect find_stalls(curve([(40, 0), (30, 200), (45, -1)])) == [Stall { start: 0, end: 115 }]
}

test "the stalls cover the slow half minutes and the short gaps between them" (
  stretches: List<(u8, u8)>,
) {
  temperatures = curve(stretches.map(((seconds, gain)) => (Int(seconds % 50), Int(gain % 12) - 2)))
  var is_stalled = List.filled(temperatures.size, false)
  for end in 30..temperatures.size {
    if temperatures[end] - temperatures[end - 30] < 100 { is_stalled[end - 30..end + 1].fill(true) }
  }

  for start in 0..is_stalled.size {
    for end in start..min(start + 31, is_stalled.size) {
      if is_stalled[start] and is_stalled[end] { is_stalled[start..end].fill(true) }
    }
  }

  stalls = find_stalls(temperatures)
  for second, expected in is_stalled {
    expect stalls.any(stall => stall.start <= second <= stall.end) == expected
  }
}
