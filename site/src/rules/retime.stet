// Turns a moment in one batch's roast back into a cue, so that a step can be added there, dragged
// along the timeline, or tied to something else while it stays where it is.
import ./cue { Cue, Degrees, Second }
import ./roast { Roast }

// A whole degree marks a moment for this many seconds after the beans reach it.
const most_seconds_stale = 20

pub table Anchor | label: Str {
  time           | "Clock"
  temperature    | "Temperature"
  crack          | "First crack"
}

pub fn anchor_of(cue: Cue) -> Anchor {
  match cue {
    :time(_) => :time
    :temperature(_) => :temperature
    :crack(_) => :crack
  }
}

// Returns a cue of this kind that comes at about this second. Nothing can be tied to a moment
// before first crack, so that gives first crack itself.
pub fn cue_at(roast: Roast, anchor: Anchor, second: Second) -> Cue {
  claim anchor_of(result) == anchor

  match anchor {
    :time => :time(second)
    :temperature => :temperature(whole_degree(roast, second))
    :crack => :crack(max(second - (roast.log.first_crack else second), 0))
  }
}

// The highest whole degree that the beans have reached by this second, within a cue's limits.
fn whole_degree(roast: Roast, second: Second) -> Degrees {
  so_far = roast.log.temperatures[..min(second, roast.duration()) + 1]
  ((so_far.max() else panic("there's a reading")) / 100).clamp(30, 250)
}

pub data Milestone { cue: Cue, comes_at: Int }

// Returns the milestone of the beans' own that marks this second. A whole degree may come a little
// sooner. It's none if they have no such milestone, as when they're cooling.
pub fn bean_milestone(roast: Roast, second: Second) -> Milestone? {
  if roast.log.first_crack is some(crack) and crack <= second {
    return Milestone { cue: :crack(second - crack), comes_at: second }
  }

  degrees = whole_degree(roast, second)
  comes_at = try roast.log.reached_at(degrees)
  if not (0 <= second - comes_at <= most_seconds_stale) { return none }
  Milestone { cue: :temperature(degrees), comes_at }
}

// A new keyframe follows the beans, unless their milestone comes early, and would take it back to
// another keyframe's second or past it.
pub fn new_keyframe_cue(roast: Roast, second: Second) -> Cue {
  milestone = bean_milestone(roast, second) else return :time(second)
  if milestone.comes_at == second { return milestone.cue }

  for step in 0..roast.recipe.keyframes.size {
    fired = roast.fired_at(step) else continue
    if milestone.comes_at <= fired <= second { return :time(second) }
  }

  milestone.cue
}
