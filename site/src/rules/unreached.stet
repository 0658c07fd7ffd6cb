// Finds the milestones that a batch never gets to, and the steps that are left waiting on them.
import ./cue { Cue, moment, yellowing }
import ./sequencer { Sequencer }

const first_crack = Cue.crack(0)

pub data Unreached { milestone: Cue, waiting: List<Size> }

// If the beans never crack, that's what holds a step up, however long after it the step was due.
fn awaited(cue: Cue, has_cracked: Bool) -> Cue {
  if cue is :crack(_) and not has_cracked { first_crack } else { cue }
}

pub spec fn never_comes(milestone: Cue, log: Sequencer) -> Bool {
  moment(milestone, log.temperatures, log.crack_point) is none
}

// Whether a step with this cue belongs under this milestone. This says so without `awaited`.
spec fn waits_on(cue: Cue, milestone: Cue, log: Sequencer) -> Bool {
  match cue {
    :crack(_) if log.temperatures.all(it => it < log.crack_point) => milestone == :crack(0)
    else => milestone == cue
  }
}

fn is_waiting(log: Sequencer, step: Size, milestone: Cue) -> Bool {
  require step < log.cues.size

  log.fired_at[step] is none and awaited(log.cues[step], log.first_crack is not none) == milestone
}

pub fn find_unreached(log: Sequencer) -> List<Unreached> {
  // What's reported is true.
  claim every entry in result { never_comes(entry.milestone, log) }
  claim every entry in result {
    every step in entry.waiting {
      step < log.cues.size and waits_on(log.cues[step], entry.milestone, log)
    }
  }

  // Nothing is reported twice.
  claim every i, entry in result { result[..i].all(other => other.milestone != entry.milestone) }
  claim every entry in result {
    every i in 1..entry.waiting.size { entry.waiting[i - 1] < entry.waiting[i] }
  }

  // No step that failed to fire is left out, and nor is yellowing or first crack.
  claim every step in 0..log.cues.size {
    (log.fired_at[step] is none) == (any entry in result { entry.waiting.has(step) })
  }

  claim every milestone in [Cue.temperature(150), Cue.crack(0)] {
    never_comes(milestone, log) == (any entry in result { entry.milestone == milestone })
  }

  missed_milestones(log)
    .map(milestone => Unreached { milestone, waiting: waiting_on(log, milestone) })
}

fn missed_milestones(log: Sequencer) -> List<Cue> {
  claim every milestone in result { never_comes(milestone, log) }
  claim every step in 0..log.cues.size {
    log.fired_at[step] is not none
      or result.has(awaited(log.cues[step], log.first_crack is not none))
  }

  has_cracked = log.first_crack is not none
  var missed = List<Cue>()

  // Every roast should turn yellow and crack, whether or not a step waits for that.
  if log.reached_at(yellowing) is none { missed.push(:temperature(yellowing)) }
  if not has_cracked { missed.push(first_crack) }
  for step, cue in log.cues {
    milestone = awaited(cue, has_cracked)
    if log.fired_at[step] is none and not missed.has(milestone) { missed.push(milestone) }
  }

  missed
}

fn waiting_on(log: Sequencer, milestone: Cue) -> List<Size> {
  claim every i in 1..result.size { result[i - 1] < result[i] }
  claim every step in result { step < log.cues.size and is_waiting(log, step, milestone) }
  claim every step in 0..log.cues.size { result.has(step) == is_waiting(log, step, milestone) }

  var steps = List<Size>()
  for step in 0..log.cues.size {
    if is_waiting(log, step, milestone) { steps.push(step) }
  }

  steps
}
