// Runs a recipe on a batch, a second at a time.
import ./batch { Batch }
import ./controls { is_turned, keeps_following, track }
import ./cue { Hundredths, Second, moment, time_limit }
import ./dial { Dial }
import ./drum { Darkness, Drum, crack_point }
import ./recipe { Control, Keyframe, Percent, Recipe }
import ./sequencer { Sequencer }
import ./trims { is_trimmed }

// How things stand in one second, once its keyframes have fired.
pub data Reading {
  beans: Hundredths,
  drum: Hundredths,
  heat: Percent,
  air: Percent,
  darkness: Darkness,
}

pub fn Reading.level(self, control: Control) -> Percent {
  if control is :heat { @heat } else { @air }
}

// There's a reading for each second, from the charge to the drop, with both included. `recipe` is
// as it's written, and `trimmed` is what this batch gets.
pub type Roast {
  pub readonly recipe: Recipe,
  pub readonly batch: Batch,
  pub readonly trimmed: Recipe,
  pub readonly log: Sequencer,
  pub readonly readings: List<Reading>,
}
  claim 1 <= @readings.size <= time_limit + 1
  claim is_trimmed(@trimmed, @recipe, @batch.trims)
  // The sequencer followed this recipe, and heard the very temperatures that are drawn.
  claim @log.cues == @recipe.cues() and @log.crack_point == crack_point(@batch)
  claim @log.temperatures == @readings.map(reading => reading.beans)
  // The roast ends in the second that the drop's cue comes, or else at the time limit.
  claim match moment(@recipe.drop, @log.temperatures, @log.crack_point) {
    some(second) => second == @readings.size - 1
    none => @readings.size == time_limit + 1
  }
  // The heat and the air follow just the keyframes that have fired, at their trimmed levels.
  claim track(:heat, @trimmed, @log, @readings).follows()
  claim track(:air, @trimmed, @log, @readings).follows()

pub fn Roast.new(recipe: Recipe, batch: Batch) -> Roast {
  claim result.recipe == recipe and result.batch == batch
  claim never panics except [drum.hundredths]

  trimmed = trims.trimmed(recipe, batch.trims)
  var drum = Drum(batch, trimmed.preheat)
  var heat = Dial(trimmed.heat), air = Dial(trimmed.air)
  var log = Sequencer(recipe.cues(), crack_point(batch))
  var readings = List<Reading>()

  while readings.size <= time_limit and log.fired_at[recipe.drop_step()] is none {
    // The heat has followed its keyframes so far, and its dial is set by the latest.
    invariant track(:heat, trimmed, log, readings).leads_to(heat)

    // The same goes for the air.
    invariant track(:air, trimmed, log, readings).leads_to(air)

    spec old_log = log
    spec old_heat = heat
    spec old_air = air

    now = readings.size
    beans = drum.bean_reading()
    steps = log.tick(beans)
    turn(edit heat, :heat, trimmed.keyframes, steps, now)
    turn(edit air, :air, trimmed.keyframes, steps, now)

    reading = Reading {
      beans,
      drum: drum.drum_reading(),
      heat: heat.level(now),
      air: air.level(now),
      darkness: drum.darkness(),
    }

    drum.run(reading.heat, reading.air)
    proof keeps_following(:heat, trimmed, old_log, log, steps, readings, reading, old_heat, heat)
    proof keeps_following(:air, trimmed, old_log, log, steps, readings, reading, old_air, air)
    readings.push(reading)
  }

  Roast { recipe, batch, trimmed, log, readings }
}

// Turns one control's dial by each of its keyframes among the steps that fire now.
fn turn(edit dial: Dial, control: Control, keyframes: [Keyframe], steps: [Size], now: Second) {
  proved require every i in 1..steps.size { steps[i - 1] < steps[i] }
  claim is_turned(old dial, dial, control, keyframes, steps, now)

  for i, step in steps {
    invariant is_turned(old dial, dial, control, keyframes, steps[..i], now)

    keyframe = keyframes.get(step) else continue  // The drop turns no dial.
    if keyframe.control == control { dial.turn(keyframe.level, keyframe.glide, now) }
  }
}

// The roast time, in seconds.
pub fn Roast.duration(self) -> Second { @readings.size - 1 }

// After the drop, this gives the beans as they were dropped.
pub fn Roast.at(self, second: Second) -> Reading { @readings[min(second, @duration())] }

pub fn Roast.at_drop(self) -> Reading { @at(@duration()) }

pub fn Roast.fired_at(self, step: Size) -> Second? { @log.fired_at[step] }

// Whether the time limit ended the roast, since the drop's cue never came.
pub fn Roast.is_cut_off(self) -> Bool { @fired_at(@recipe.drop_step()) is none }

// The rate of rise, in hundredths of a degree a minute, over the last half minute.
pub fn Roast.rise(self, second: Second) -> Int {
  end = min(second, @duration())
  start = max(end - 30, 0)
  if end == 0 { 0 } else { (@at(end).beans - @at(start).beans) * 60 / (end - start) }
}
