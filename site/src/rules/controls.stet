// What it means for the heat and the air to follow a recipe. Roast claims that they do, and nothing
// here runs.
import ./cue { Second, moment, time_limit }
import ./dial { Dial }
import ./recipe { Control, Keyframe, Recipe }
import ./roast { Reading, Roast }
import ./sequencer { Sequencer }

part proofs/controls

// One control's part in a roast: where it begins, when each step fired, and its level each second.
pub spec data Track {
  control: Control,
  first_level: Int,
  keyframes: List<Keyframe>,
  fired_at: List<Int?>,
  levels: List<Int>,
}

pub spec fn track(control: Control, recipe: Recipe, log: Sequencer, readings: [Reading]) -> Track {
  Track {
    control,
    first_level: if control is :heat { recipe.heat } else { recipe.air },
    keyframes: recipe.keyframes,
    fired_at: log.fired_at,
    levels: readings.map(reading => if control is :heat { reading.heat } else { reading.air }),
  }
}

// A control stays where it began until one of its keyframes fires. From then on it's on the glide
// of the keyframe that's in charge, or at that keyframe's level.
pub spec fn Track.follows(self) -> Bool {
  opaque
  every second in 0..@levels.size { @follows_at(second) }
}

spec fn Track.follows_at(self, second: Int) -> Bool {
  0 <= second < @levels.size
    and (if @is_untouched(second) { @levels[second] == @first_level })
    and every step, keyframe in @keyframes {
      if @is_in_charge(step, second) {
        @levels[second] == glided(@levels[@start(step)], keyframe, second - @start(step))
      }
    }
}

spec fn Track.is_untouched(self, second: Int) -> Bool {
  every step in 0..@keyframes.size { not @has_fired(step, second) }
}

// The keyframe that fired last is in charge, and the later one in the list wins a tie.
spec fn Track.is_in_charge(self, step: Int, second: Int) -> Bool {
  @has_fired(step, second) and every other in 0..@keyframes.size {
    if @has_fired(other, second) {
      @start(other) < @start(step) or (@start(other) == @start(step) and other <= step)
    }
  }
}

// Whether this step is a keyframe of the control, and has fired by this second.
spec fn Track.has_fired(self, step: Int, second: Int) -> Bool {
  turns(@keyframes, step, @control) and 0 <= @start(step) <= second
}

// The second in which a step fired, or -1 if it hasn't.
spec fn Track.start(self, step: Int) -> Int { (@fired_at.get(step) else none) else -1 }

spec fn turns(keyframes: [Keyframe], step: Int, control: Control) -> Bool {
  0 <= step < keyframes.size and keyframes[step].control == control
}

spec fn glided(from: Int, keyframe: Keyframe, elapsed: Int) -> Int {
  if not (0 <= elapsed < keyframe.glide) { return keyframe.level }
  from + (keyframe.level - from) * elapsed / keyframe.glide
}

// The harm to rule out is a control that moves when no keyframe asks it to, whether too soon or a
// second time. It only moves between one of its keyframes' milestones and the end of that glide.
pub proof fn only_moves_on_cue(roast: Roast, control: Control, second: Int) {
  require 0 < second < roast.readings.size
  require roast.readings[second].level(control) != roast.readings[second - 1].level(control)
  claim any keyframe in roast.recipe.keyframes {
    keyframe.control == control
      and moment(keyframe.cue, roast.log.temperatures, roast.log.crack_point) is some(due)
      and due <= second <= due + keyframe.glide
  }

  moves_in_a_glide(track(control, roast.trimmed, roast.log, roast.readings), second)
}
