// A cue is the milestone that a change waits for.
import json { Json }

// A roast that hasn't been dropped by this second is cut off.
pub const time_limit = 20 * 60

pub type Second = Int where 0 <= it <= time_limit
pub type Degrees = Int where 30 <= it <= 250, "Enter a temperature from 30 to 250 °C."

// The beans turn yellow at this temperature, which ends drying.
pub const yellowing: Degrees = 150

// `temperature` is the beans' own, and `crack` comes that many seconds after first crack.
pub type Cue = time(Second) | temperature(Degrees) | crack(Second)
pub Cue is Json

// Measured temperatures are whole hundredths of a degree, so that comparing them is exact.
pub type Hundredths = Int

// Returns the first second at which the beans are at least this hot.
pub spec fn first_at(temperatures: [Hundredths], threshold: Int) -> Int? {
  temperatures.find_where(temperature => temperature >= threshold)
}

// What a cue means. This is the second at which it comes, given the beans' temperature at each
// second of a roast and the one at which they crack. It's none if the roast ends first.
pub spec fn moment(cue: Cue, temperatures: [Hundredths], crack_point: Hundredths) -> Int? {
  second = match cue {
    :time(at) => at
    :temperature(degrees) => try first_at(temperatures, degrees * 100)
    :crack(delay) => (try first_at(temperatures, crack_point)) + delay
  }

  if second < temperatures.size { some(second) } else { none }
}
