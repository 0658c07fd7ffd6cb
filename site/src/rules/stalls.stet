// Beans that stop rising bake, and taste flat. They've stalled in any half minute that gains them
// less than a degree.
import ./cue { Hundredths }

const window = 30
const least_gain: Hundredths = 1_00

// A run of slow half minutes. It takes more than half a minute's recovery to end one, or beans that
// hover at the limit would be reported again and again. Both ends are seconds of the roast.
pub data Stall { start: Size, end: Size }

pub spec fn is_slow(temperatures: [Hundredths], start: Int) -> Bool {
  0 <= start
    and start + 30 < temperatures.size
    and temperatures[start + 30] - temperatures[start] < 1_00
}

pub fn find_stalls(temperatures: [Hundredths]) -> List<Stall> {
  // No slow half minute is missed.
  claim every start in 0..temperatures.size {
    if is_slow(temperatures, start) {
      any stall in result { stall.start <= start and start + 30 <= stall.end }
    }
  }

  // Each stall begins and ends with one, and no time is reported twice.
  claim every stall in result {
    is_slow(temperatures, stall.start) and is_slow(temperatures, stall.end - 30)
  }

  claim every stall in result { stall.start + 30 <= stall.end }
  claim every i in 1..result.size { result[i - 1].end + 30 < result[i].start }

  // No stall has a recovery of over half a minute inside it. That is, each of its slow half minutes
  // but the last is followed by another that begins at most a minute after it did.
  claim every stall in result {
    every second in stall.start..stall.end - 30 {
      any start in second + 1..=second + 60 {
        is_slow(temperatures, start) and start + 30 <= stall.end
      }
    }
  }

  var stalls = List<Stall>()
  for end in window..temperatures.size {
    start = end - window
    if temperatures[end] - temperatures[start] >= least_gain { continue }
    if not stalls.is_empty() and stalls[stalls.size - 1].end + window >= start {
      stalls[stalls.size - 1].end = end
    } else {
      stalls.push(Stall { start, end })
    }
  }

  stalls
}
