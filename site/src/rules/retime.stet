// Turns a moment in one batch's roast back into a cue, so that a step can be dragged along the
// timeline, or tied to something else while it stays where it is.
import ./cue { Cue, Second }
import ./roast { Roast }

// A whole degree marks a moment for this many seconds after the beans reach it.
const most_seconds_stale = 20

pub table Anchor | label: Str {
  time           | "Clock"
  temperature    | "Temperature"
  crack          | "First crack"
}

pub fn anchor_of(cue: Cue) -> Anchor {
  match cue {
    :time(_) => :time
    :temperature(_) => :temperature
    :crack(_) => :crack
  }
}

// Returns a cue of this kind that comes at about this second. Nothing can be tied to a moment
// before first crack, so that gives first crack itself.
pub fn cue_at(roast: Roast, anchor: Anchor, second: Second) -> Cue {
  claim anchor_of(result) == anchor

  match anchor {
    :time => :time(second)
    :temperature => :temperature((peak_until(roast, second) / 100).clamp(30, 250))
    :crack => :crack(max(second - (roast.log.first_crack else second), 0))
  }
}

fn peak_until(roast: Roast, second: Second) -> Int {
  roast.log.temperatures[..min(second, roast.duration()) + 1].max() else panic("there's a reading")
}

// Returns the milestone of the beans' own that marks this second. It's the clock if they have none,
// as when they're cooling.
pub fn natural_cue(roast: Roast, second: Second) -> Cue {
  if roast.log.first_crack is some(crack) and crack <= second { return :crack(second - crack) }
  cue = cue_at(roast, :temperature, second)
  if cue is :temperature(degrees)
      and roast.log.reached_at(degrees) is some(reached)
      and 0 <= second - reached <= most_seconds_stale {
    return cue
  }

  :time(second)
}
