// The sequencer hears the beans' temperature once a second, and says which steps fire. It knows
// nothing of the heat model, so its claims hold for any temperatures at all, even ones that fall
// and rise again.
import ./cue { Cue, Degrees, Hundredths, first_at, moment }

// A step is a position in `cues`, and a second is a position in `temperatures`.
pub type Sequencer {
  pub readonly cues: List<Cue>,
  pub readonly crack_point: Hundredths,
  pub readonly temperatures: List<Hundredths>,
  pub readonly first_crack: Int?,
  pub readonly fired_at: List<Int?>,
}
  claim @first_crack == first_at(@temperatures, @crack_point)
  claim @fired_at.size == @cues.size
  // Each step fires in the very second that its milestone comes, and not at all without it.
  claim every step in 0..@cues.size {
    @fired_at[step] == moment(@cues[step], @temperatures, @crack_point)
  }

pub fn Sequencer.new(take cues: List<Cue>, crack_point: Hundredths) -> Sequencer {
  claim result.cues == cues and result.crack_point == crack_point
  claim result.temperatures.is_empty()

  fired_at = List<Int?>.filled(cues.size, none)
  Sequencer { cues, crack_point, temperatures: [], first_crack: none, fired_at }
}

// Takes the next second's temperature, and returns the steps that fire in it, in order.
pub fn Sequencer.tick(edit self, temperature: Hundredths) -> List<Size> {
  claim @temperatures == old @temperatures + [temperature]
  claim @cues == old @cues and @crack_point == old @crack_point

  // No step fires twice, whether in one second or in two.
  claim every i in 1..result.size { result[i - 1] < result[i] }
  claim every step in result { step < @cues.size and (old @fired_at)[step] is none }
  claim every step in 0..@cues.size {
    @fired_at[step]
      == if result.has(step) { some(old @temperatures.size) } else { (old @fired_at)[step] }
  }

  now = @temperatures.size
  @temperatures.push(temperature)
  if @first_crack is none and temperature >= @crack_point { @first_crack = now }

  var firing = List<Size>()
  for step, cue in @cues {
    if @fired_at[step] is none and is_due(cue, now, temperature, @first_crack) {
      @fired_at[step] = now
      firing.push(step)
    }
  }

  firing
}

// The first second in which the beans were this hot.
pub fn Sequencer.reached_at(self, degrees: Degrees) -> Int? {
  @temperatures.find_where(temperature => temperature >= degrees * 100)
}

fn is_due(cue: Cue, now: Size, temperature: Hundredths, first_crack: Int?) -> Bool {
  match cue {
    :time(second) => now >= second
    :temperature(degrees) => temperature >= degrees * 100
    :crack(delay) => first_crack is some(cracked) and now >= cracked + delay
  }
}

// The harm to rule out is a change that's made too soon. This says so without `moment`.
pub proof fn never_early(sequencer: Sequencer, step: Size, second: Int) {
  require step < sequencer.cues.size and sequencer.fired_at[step] == second
  claim 0 <= second < sequencer.temperatures.size
  claim match sequencer.cues[step] {
    :time(at) => second >= at
    :temperature(degrees) => sequencer.temperatures[second] >= degrees * 100
    :crack(delay) =>
      second >= delay and sequencer.temperatures[second - delay] >= sequencer.crack_point
  }
}
