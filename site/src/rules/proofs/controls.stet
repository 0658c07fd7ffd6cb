// The proof that a control follows its keyframes, which goes a second at a time.
part of controls

// Whether a track is right so far, and this is its dial as it stands in the last second.
pub spec fn Track.leads_to(self, dial: Dial) -> Bool { @follows() and @ends_with(dial) }

spec fn Track.ends_with(self, dial: Dial) -> Bool {
  opaque
  last = @levels.size - 1
  (if @is_untouched(last) { dial.to == @first_level and dial.glide == 0 })
    and every step, keyframe in @keyframes {
      if @is_in_charge(step, last) {
        is_set_by(dial, keyframe, @start(step))
          and (dial.glide == 0 or dial.from == @levels[@start(step)])
      }
    }
}

// Whether the last of these steps that turns the control has set its dial, if any does.
pub spec fn is_turned(
  was: Dial,
  dial: Dial,
  control: Control,
  keyframes: [Keyframe],
  steps: [Size],
  now: Int,
) -> Bool {
  ((every step in steps { not turns(keyframes, step, control) }) and dial == was)
    or any step in steps {
      turns(keyframes, step, control)
        and is_set_by(dial, keyframes[step], now)
        and every other in steps { other <= step or not turns(keyframes, other, control) }
    }
}

spec fn is_set_by(dial: Dial, keyframe: Keyframe, second: Int) -> Bool {
  dial.to == keyframe.level and dial.glide == keyframe.glide and dial.since == second
}

// Whether `after` is `before` with one more second, in which just these steps fired.
spec fn is_extended(before: Track, after: Track, steps: [Size]) -> Bool {
  now = before.levels.size
  after.control == before.control
    and after.first_level == before.first_level
    and after.keyframes == before.keyframes
    and after.levels.size == now + 1
    and (every second in 0..now { after.levels[second] == before.levels[second] })
    and (every step in steps { before.start(step) == -1 and after.start(step) == now })
    and every step in 0..before.keyframes.size {
      (any firing in steps { firing == step })
        or (after.start(step) == before.start(step) and before.start(step) < now)
    }
}

// Roast.new uses this for each control, once the sequencer has ticked and the dial has turned.
pub proof fn keeps_following(
  control: Control,
  recipe: Recipe,
  before: Sequencer,
  after: Sequencer,
  steps: [Size],
  readings: [Reading],
  reading: Reading,
  was: Dial,
  dial: Dial,
) {
  require before.cues.size == after.cues.size and before.cues.size > recipe.keyframes.size
  require before.temperatures.size == readings.size and readings.size <= time_limit
  require every step in steps { step < before.cues.size and before.fired_at[step] is none }
  require every step in 0..before.cues.size {
    after.fired_at[step]
      == if steps.has(step) { some(readings.size) } else { before.fired_at[step] }
  }

  require track(control, recipe, before, readings).leads_to(was)
  require is_turned(was, dial, control, recipe.keyframes, steps, readings.size)
  require reading.level(control) == dial.level(readings.size)
  claim track(control, recipe, after, readings + [reading]).leads_to(dial)

  shorter = track(control, recipe, before, readings)
  longer = track(control, recipe, after, readings + [reading])
  one_second_more(shorter, longer, steps, was, dial, readings.size)
}

proof fn past_is_unchanged(before: Track, after: Track, steps: [Size], second: Int) {
  require is_extended(before, after, steps) and second < before.levels.size
  claim after.is_untouched(second) == before.is_untouched(second)
  claim every step in 0..before.keyframes.size {
    after.is_in_charge(step, second) == before.is_in_charge(step, second)
  }

  claim if before.follows_at(second) { after.follows_at(second) }
}

proof fn one_second_more(
  before: Track,
  after: Track,
  steps: [Size],
  was: Dial,
  dial: Dial,
  now: Second,
) {
  require now == before.levels.size and is_extended(before, after, steps)
  require before.follows() and before.ends_with(was)
  require is_turned(was, dial, before.control, before.keyframes, steps, now)
  require after.levels[now] == dial.level(now)
  claim after.ends_with(dial)
  claim after.follows()

  prove after.ends_with(dial)
  prove after.follows_at(now)
  prove every second in 0..now { after.follows_at(second) } by {
    past_is_unchanged(before, after, steps, second)
  }
}

// Of a track's first `count` steps, this finds the one that's in charge, or else gives -1.
spec fn Track.latest(self, count: Int, second: Int) -> Int {
  claim result == -1 or (result < count and @has_fired(result, second))
  claim every other in 0..count {
    if @has_fired(other, second) {
      result >= 0
        and (@start(other) < @start(result)
          or (@start(other) == @start(result) and other <= result))
    }
  }

  if count <= 0 { return -1 }
  (best, step) = (@latest(count - 1, second), count - 1)
  if @has_fired(step, second) and (best == -1 or @start(best) <= @start(step)) {
    step
  } else {
    best
  }
}

proof fn moves_in_a_glide(path: Track, second: Int) {
  require path.follows() and 0 < second < path.levels.size
  require path.levels[second] != path.levels[second - 1]
  claim any step, keyframe in path.keyframes {
    path.has_fired(step, second) and second <= path.start(step) + keyframe.glide
  }

  latest = path.latest(path.keyframes.size, second)
  prove path.follows_at(second) and path.follows_at(second - 1)
  prove path.is_in_charge(latest, second)
  prove path.start(latest) == second or path.is_in_charge(latest, second - 1)
}
