// The two "Tie all" commands, which tie a whole recipe to the clock or to the beans, and keep one
// batch's timing.
import ./cue { Cue }
import ./findings { Finding, Kind, findings }
import ./order { find_jumps }
import ./recipe { Recipe }
import ./retime { bean_milestone }
import ./roast { Roast }

// Tying a recipe to the beans may move a step, or first crack, by this many seconds.
const most_seconds_moved = 20

// Ties each step that fires in this roast to the time at which it does.
pub fn tied_to_clock(roast: Roast) -> Recipe {
  var recipe = roast.recipe
  for step, fired in roast.log.fired_at { recipe.set_cue(step, :time(fired else continue)) }

  recipe
}

// Lists the steps that follow the clock, each with the beans' own milestone for the second in which
// it fires. It leaves out those that have none.
pub fn bean_cues(roast: Roast) -> List<(Size, Cue)> {
  var cues = List<(Size, Cue)>()
  for step, cue in roast.log.cues {
    if cue is :time(second) and second <= roast.duration() {
      if bean_milestone(roast, second) is some(milestone) { cues.push((step, milestone.cue)) }
    }
  }

  cues
}

// Ties those steps to the beans. One that's tied to a whole degree fires a little sooner, which
// bends the curve for the rest. So each is tried, and stays on the clock if it would upset them.
pub fn tied_to_beans(roast: Roast) -> Recipe {
  // In this batch the same steps fire, the drop among them, and none moves by over 20 seconds.
  spec tied = Roast(result, roast.batch).log.fired_at
  claim result == roast.recipe or every step, fired in roast.log.fired_at {
    match fired {
      some(before) => tied.get(step) is some(some(after)) and (after - before).abs() <= 20
      none => tied.get(step) is some(none)
    }
  }

  // Nor does it have more findings of any kind. The harm to rule out is a lost all-clear.
  spec had = findings(roast)
  spec has = findings(Roast(result, roast.batch))
  claim result == roast.recipe or every kind: Kind {
    has.count(finding => finding.kind == kind) <= had.count(finding => finding.kind == kind)
  }

  claim result == roast.recipe or if had.is_empty() { has.is_empty() }

  allowed = findings(roast)
  var recipe = roast.recipe
  for (step, cue) in bean_cues(roast) {
    invariant recipe == roast.recipe or keeps_timing(roast, Roast(recipe, roast.batch))
    invariant recipe == roast.recipe or is_no_worse(allowed, findings(Roast(recipe, roast.batch)))

    var trial = recipe
    trial.set_cue(step, cue)
    tried = Roast(trial, roast.batch)
    if keeps_timing(roast, tried) and is_no_worse(allowed, findings(tried)) { recipe = trial }
  }

  recipe
}

fn is_no_worse(before: [Finding], after: [Finding]) -> Bool {
  claim result == every kind: Kind {
    after.count(finding => finding.kind == kind) <= before.count(finding => finding.kind == kind)
  }

  claim if result and before.is_empty() { after.is_empty() }

  // Any finding is counted under its own kind.
  prove after.is_empty() or after.count(it => it.kind == after[0].kind) > 0
  Kind.all.all(kind => after.count(it => it.kind == kind) <= before.count(it => it.kind == kind))
}

fn keeps_timing(roast: Roast, trial: Roast) -> Bool {
  (before, after) = (roast.log, trial.log)
  for step, fired in before.fired_at {
    if not are_close(fired, after.fired_at[step]) { return false }
  }

  are_close(before.first_crack, after.first_crack)
    and find_jumps(before.fired_at) == find_jumps(after.fired_at)
}

fn are_close(a: Int?, b: Int?) -> Bool {
  match (a, b) {
    (some(first), some(second)) => (first - second).abs() <= most_seconds_moved
    else => a == b
  }
}
