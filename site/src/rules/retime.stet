// Turns a moment in one batch's roast back into a cue, so that a step can be dragged along the
// timeline, or tied to something else while it stays where it is.
import ./cue { Cue, Second }
import ./recipe { Recipe }
import ./roast { Roast }

pub table Anchor | label: Str {
  time           | "Clock"
  temperature    | "Temperature"
  crack          | "First crack"
}

pub fn anchor_of(cue: Cue) -> Anchor {
  match cue {
    :time(_) => :time
    :temperature(_) => :temperature
    :crack(_) => :crack
  }
}

// Returns a cue of this kind that comes at about this second. Nothing can be tied to a moment
// before first crack, so that gives first crack itself.
pub fn cue_at(roast: Roast, anchor: Anchor, second: Second) -> Cue {
  claim anchor_of(result) == anchor

  match anchor {
    :time => :time(second)
    :temperature => :temperature((peak_until(roast, second) / 100).clamp(30, 250))
    :crack => :crack(max(second - (roast.log.first_crack else second), 0))
  }
}

fn peak_until(roast: Roast, second: Second) -> Int {
  roast.log.temperatures[..min(second, roast.duration()) + 1].max() else panic("there's a reading")
}

// Returns the milestone of the beans' own that marks this second. It's the clock if they have none,
// as when they're cooling.
pub fn natural_cue(roast: Roast, second: Second) -> Cue {
  if roast.log.first_crack is some(crack) and crack <= second { return :crack(second - crack) }
  cue = cue_at(roast, :temperature, second)
  if cue is :temperature(degrees)
      and roast.readings.find_where(reading => reading.beans >= degrees * 100) is some(reached)
      and 0 <= second - reached <= 20 {
    return cue
  }

  :time(second)
}

// Ties each step that fires in this roast to the time at which it does.
pub fn tied_to_clock(roast: Roast) -> Recipe {
  var recipe = roast.recipe
  for step, fired in roast.log.fired_at { recipe.set_cue(step, :time(fired else continue)) }

  recipe
}

// Ties each step that follows the clock, and fires in this roast, to what the beans are doing then.
pub fn tied_to_beans(roast: Roast) -> Recipe {
  // In this batch the same steps fire, the drop among them, and none moves by over 20 seconds.
  spec tied = Roast(result, roast.batch).log.fired_at
  claim result == roast.recipe or every step, fired in roast.log.fired_at {
    match fired {
      some(before) => tied.get(step) is some(some(after)) and (after - before).abs() <= 20
      none => tied.get(step) is some(none)
    }
  }

  var recipe = roast.recipe
  for step, cue in roast.log.cues {
    if cue is :time(second) and second <= roast.duration() {
      recipe.set_cue(step, natural_cue(roast, second))
    }
  }

  recipe
}
