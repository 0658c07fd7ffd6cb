// Puts a roast's unreached milestones, out-of-order steps, wasted keyframes and stalls into words,
// and says if it burns.
import ./color { darkest_drinkable }
import ./cue { Second }
import ./order { Jump, find_jumps, has_passed }
import ./recipe { Recipe }
import ./roast { Roast }
import ./stalls { Stall, find_stalls, is_slow }
import ./unreached { Unreached, find_unreached, never_comes }
import ./wasted { Wasted, find_wasted }
import ./wording { clock, degrees }

pub type Kind = unreached | out_of_order | wasted | stall | burnt

// `steps` are those that `detail` leads up to, and `second` is where to look on the timeline.
pub data Finding { kind: Kind, title: Text, detail: Text, steps: List<Text>, second: Second }

pub fn findings(roast: Roast) -> List<Finding> {
  // Each thing that was found has a finding that tells all of it, and there are no others.
  spec missed = find_unreached(roast.log)
  spec jumps = find_jumps(roast.log.fired_at)
  spec wasted = find_wasted(roast.recipe.keyframes, roast.log.fired_at)
  spec stalls = find_stalls(roast.log.temperatures)
  spec burns = roast.readings.any(reading => reading.darkness > 95)
  spec before_stalls = missed.size + jumps.size + wasted.size
  claim result.size == before_stalls + stalls.size + if burns { 1 } else { 0 }
  claim every i, entry in missed { tells_unreached(result[i], roast, entry) }
  claim every i, jump in jumps { tells_jump(result[missed.size + i], roast, jump) }
  claim every i, entry in wasted {
    tells_wasted(result[missed.size + jumps.size + i], roast, entry)
  }

  claim every i, stall in stalls { tells_stall(result[before_stalls + i], stall) }
  claim if burns { tells_burning(result[result.size - 1], roast) }

  // The harms to rule out are a change that silently never happens, and a false all-clear.
  claim every step, fired in roast.log.fired_at {
    if fired is none {
      any finding in result { finding.kind == :unreached and names(finding, step) }
    }
  }

  claim if result.is_empty() { is_faultless(roast) }

  find_unreached(roast.log).map(entry => describe_unreached(roast, entry))
    + find_jumps(roast.log.fired_at).map(jump => describe_jump(roast, jump))
    + find_wasted(roast.recipe.keyframes, roast.log.fired_at)
      .map(entry => describe_wasted(roast, entry))
    + find_stalls(roast.log.temperatures).map(stall => describe_stall(roast, stall))
    + describe_burning(roast)
}

fn describe_unreached(roast: Roast, entry: Unreached) -> Finding {
  claim tells_unreached(result, roast, entry)
  claim every step in entry.waiting { names(result, step) }

  peak = roast.log.temperatures.max() else panic("a roast has a reading")
  ending = if roast.is_cut_off() { "cut off" } else { "dropped" }
  waiting = if entry.waiting.is_empty() { "No step waits on it." } else { "Left waiting:" }
  Finding {
    kind: :unreached,
    title: "Never reaches {wording.milestone(entry.milestone)}",
    detail: "It peaks at {degrees(peak)}, and is {ending} at {clock(roast.duration())}. {waiting}",
    steps: entry.waiting.map(step => numbered(roast, step)),
    second: roast.duration(),
  }
}

fn describe_jump(roast: Roast, jump: Jump) -> Finding {
  claim tells_jump(result, roast, jump)

  second = firing_time(roast, jump.step)
  Finding {
    kind: :out_of_order,
    title: "Step {jump.step + 1} fires out of order",
    detail: "{wording.step(roast.recipe, jump.step)} fires at {clock(second)}, ahead of:",
    steps: jump.passed.map(step => match roast.log.cues[step] {
      :time(_) => numbered(roast, step)
      else => "{numbered(roast, step)}, which comes at {clock(firing_time(roast, step))}"
    }),
    second,
  }
}

fn describe_wasted(roast: Roast, entry: Wasted) -> Finding {
  claim tells_wasted(result, roast, entry)

  second = firing_time(roast, entry.step)
  firing = "{wording.step(roast.recipe, entry.step)} fires at {clock(second)}"
  match entry.cause {
    :with_drop => Finding {
      kind: :wasted,
      title: "Step {entry.step + 1} fires with the drop",
      detail: "{firing}, just as the beans come out.",
      steps: [],
      second,
    }
    :overridden(by) => Finding {
      kind: :wasted,
      title: "Step {entry.step + 1} is overridden",
      detail: "{firing}, and gives way in that second to:",
      steps: [numbered(roast, by)],
      second,
    }
  }
}

fn describe_stall(roast: Roast, stall: Stall) -> Finding {
  (first, last) = (roast.at(stall.start).beans, roast.at(stall.end).beans)

  // A fall that's too slight to show in the figures isn't called one.
  verb = if last < first and degrees(last) != degrees(first) { "fall" } else { "only go" }
  Finding {
    kind: :stall,
    title: "Stalls from {clock(stall.start)} to {clock(stall.end)}",
    detail: "The beans {verb} from {degrees(first)} to {degrees(last)}, and may taste baked.",
    steps: [],
    second: stall.start,
  }
}

fn describe_burning(roast: Roast) -> List<Finding> {
  second = roast.readings.find_where(reading => reading.darkness > darkest_drinkable) else return []
  detail = "The beans are black, at {degrees(roast.at(second).beans)}. Drop them sooner."
  [Finding { kind: :burnt, title: "Burns at {clock(second)}", detail, steps: [], second }]
}

fn numbered(roast: Roast, step: Size) -> Text {
  "Step {step + 1}: {wording.step(roast.recipe, step)}"
}

fn firing_time(roast: Roast, step: Size) -> Second {
  roast.fired_at(step) else panic("a step that's out of order or wasted has fired")
}

// The rest of this file says what a finding has to tell, for the claims of `findings`.

spec fn names(finding: Finding, step: Int) -> Bool {
  any line in finding.steps { line.starts_with("Step {step + 1}: ") }
}

// Whether a finding has a line for each of these steps, in order, and no other.
spec fn lists(finding: Finding, recipe: Recipe, steps: [Size]) -> Bool {
  finding.steps.size == steps.size and every i, step in steps {
    finding.steps[i].starts_with("Step {step + 1}: {wording.step(recipe, step)}")
  }
}

spec fn tells_unreached(finding: Finding, roast: Roast, entry: Unreached) -> Bool {
  end = roast.readings.size - 1
  ending = if never_comes(roast.recipe.drop, roast.log) { "cut off" } else { "dropped" }
  finding.kind == :unreached
    and finding.second == end
    and finding.title == "Never reaches {wording.milestone(entry.milestone)}"
    and finding.detail.contains("is {ending} at {clock(end)}")
    and lists(finding, roast.recipe, entry.waiting)
}

spec fn tells_jump(finding: Finding, roast: Roast, jump: Jump) -> Bool {
  finding.kind == :out_of_order
    and roast.log.fired_at[jump.step] == finding.second
    and finding.title == "Step {jump.step + 1} fires out of order"
    and lists(finding, roast.recipe, jump.passed)
}

spec fn tells_wasted(finding: Finding, roast: Roast, entry: Wasted) -> Bool {
  finding.kind == :wasted
    and roast.log.fired_at[entry.step] == finding.second
    and match entry.cause {
      :with_drop =>
        finding.title == "Step {entry.step + 1} fires with the drop" and finding.steps.is_empty()
      :overridden(by) => finding.title == "Step {entry.step + 1} is overridden"
        and lists(finding, roast.recipe, [by])
    }
}

spec fn tells_stall(finding: Finding, stall: Stall) -> Bool {
  finding.kind == :stall
    and finding.second == stall.start
    and finding.title == "Stalls from {clock(stall.start)} to {clock(stall.end)}"
}

spec fn tells_burning(finding: Finding, roast: Roast) -> Bool {
  finding.kind == :burnt
    and roast.readings.find_where(reading => reading.darkness > 95) == finding.second
    and finding.title == "Burns at {clock(finding.second)}"
}

// Whether a keyframe has its control to itself for a second or more, with the beans still in.
spec fn takes_effect(roast: Roast, step: Int) -> Bool {
  (keyframes, fired_at) = (roast.recipe.keyframes, roast.log.fired_at)
  0 <= step < keyframes.size < fired_at.size
    and fired_at[step] is some(second)
    and second < roast.readings.size - 1
    and every other in step + 1..keyframes.size {
      keyframes[other].control != keyframes[step].control or fired_at[other] != second
    }
}

// The beans crack, every step fires, in order, each keyframe takes effect, and the beans never
// stall or burn.
spec fn is_faultless(roast: Roast) -> Bool {
  log = roast.log
  log.first_crack is not none
    and log.fired_at.all(fired => fired is not none)
    and (every step in 0..log.cues.size {
      every other in 0..step { not has_passed(log.fired_at, step, other) }
    })
    and (every step in 0..roast.recipe.keyframes.size { takes_effect(roast, step) })
    and (every start in 0..log.temperatures.size { not is_slow(log.temperatures, start) })
    and roast.readings.all(reading => reading.darkness <= 95)
}
