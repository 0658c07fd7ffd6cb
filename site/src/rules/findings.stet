// Puts a roast's unreached milestones, out-of-order steps and stalls into words, and says if it
// burns.
import ./color { darkest_drinkable }
import ./cue { Second }
import ./order { Jump, find_jumps }
import ./roast { Roast }
import ./stalls { Stall, find_stalls }
import ./unreached { Unreached, find_unreached }
import ./wording { clock, degrees }

pub type Kind = unreached | out_of_order | stall | burnt

// `steps` are those that `detail` leads up to, and `second` is where to look on the timeline.
pub data Finding { kind: Kind, title: Text, detail: Text, steps: List<Text>, second: Second }

pub fn findings(roast: Roast) -> List<Finding> {
  find_unreached(roast.log).map(entry => describe_unreached(roast, entry))
    + find_jumps(roast.log.fired_at).map(jump => describe_jump(roast, jump))
    + find_stalls(roast.log.temperatures).map(stall => describe_stall(roast, stall))
    + describe_burning(roast)
}

fn describe_unreached(roast: Roast, entry: Unreached) -> Finding {
  peak = roast.log.temperatures.max() else panic("a roast has a reading")
  ending = if roast.is_cut_off() { "cut off" } else { "dropped" }
  waiting = if entry.waiting.is_empty() { "No step waits on it." } else { "Left waiting:" }
  Finding {
    kind: :unreached,
    title: "Never reaches {wording.milestone(entry.milestone)}",
    detail: "It peaks at {degrees(peak)}, and is {ending} at {clock(roast.duration())}. {waiting}",
    steps: entry.waiting.map(step => numbered(roast, step)),
    second: roast.duration(),
  }
}

fn describe_jump(roast: Roast, jump: Jump) -> Finding {
  second = firing_time(roast, jump.step)
  Finding {
    kind: :out_of_order,
    title: "Step {jump.step + 1} fires out of order",
    detail: "{wording.step(roast.recipe, jump.step)} fires at {clock(second)}, ahead of:",
    steps: jump.passed.map(step => match roast.log.cues[step] {
      :time(_) => numbered(roast, step)
      else => "{numbered(roast, step)}, which comes at {clock(firing_time(roast, step))}"
    }),
    second,
  }
}

fn describe_stall(roast: Roast, stall: Stall) -> Finding {
  (first, last) = (roast.at(stall.start).beans, roast.at(stall.end).beans)
  Finding {
    kind: :stall,
    title: "Stalls from {clock(stall.start)} to {clock(stall.end)}",
    detail: "The beans only go from {degrees(first)} to {degrees(last)}, and may taste baked.",
    steps: [],
    second: stall.start,
  }
}

fn describe_burning(roast: Roast) -> List<Finding> {
  second = roast.readings.find_where(reading => reading.darkness > darkest_drinkable) else return []
  detail = "The beans are black, at {degrees(roast.at(second).beans)}. Drop them sooner."
  [Finding { kind: :burnt, title: "Burns at {clock(second)}", detail, steps: [], second }]
}

fn numbered(roast: Roast, step: Size) -> Text {
  "Step {step + 1}: {wording.step(roast.recipe, step)}"
}

fn firing_time(roast: Roast, step: Size) -> Second {
  roast.fired_at(step) else panic("a step that's out of order has fired")
}
