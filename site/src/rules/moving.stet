// What it does to a recipe to move one of its steps on a batch's timeline.
import ./cue { Cue, Second, time_limit }
import ./listing { has_new_turn, is_reordered, relisted }
import ./order { is_out_of_order }
import ./recipe { Recipe }
import ./retime { anchor_of, cue_at }
import ./roast { Roast }

// A step changes the curve from the moment that it fires, so its new cue can't be read off the
// curve as it's drawn. `guide` is the roast as it would go if the step never fired, which is just
// how it will go until the step's new moment.
pub type Move { roast: Roast, step: Size, guide: Roast }

pub fn Move.new(roast: Roast, step: Size) -> Move {
  var without = roast.recipe
  if step == without.drop_step() {
    without.drop = :time(time_limit)
  } else {
    _ = without.keyframes.remove(step)
  }

  Move { roast, step, guide: Roast(without, roast.batch) }
}

// Where a step is on the timeline. One that never fires waits at the end of the roast.
pub fn place_of(roast: Roast, step: Size) -> Second { roast.fired_at(step) else roast.duration() }

// Returns the recipe with the step moved later and raised. It keeps its kind of cue.
pub fn Move.by(self, seconds: Int, percent: Int) -> Recipe {
  cue = @roast.log.cues[@step]
  if seconds == 0 or (cue is :crack(_) and @guide.log.first_crack is none) {
    return @changed(cue, percent)
  }

  // A waiting step's cue is past the end of the roast already, so any moment in it would be sooner.
  if seconds > 0 and @roast.fired_at(@step) is none { return @changed(cue, percent) }

  second = (place_of(@roast, @step) + seconds).clamp(0, @guide.duration())
  @changed(cue_at(@guide, anchor_of(cue), second), percent)
}

// The same by the keys, where a notch is five seconds, a degree or one percent.
pub fn Move.nudged(self, later: Int, higher: Int) -> Recipe {
  cue: Cue = match @roast.log.cues[@step] {
    :time(second) => :time((second + 5 * later).clamp(0, time_limit))
    :temperature(degrees) => :temperature((degrees + later).clamp(30, 250))
    :crack(delay) => :crack((delay + 5 * later).clamp(0, time_limit))
  }

  @changed(cue, higher)
}

// Someone who takes a keyframe past its neighbor, or brings it in from waiting, means it to come
// there, so the list follows.
pub fn Move.settled(self, take moved: Recipe) -> Recipe {
  claim is_reordered(result, old moved)

  if @step == moved.drop_step() { return moved }
  after = Roast(moved, @roast.batch)
  if not has_new_turn(@roast, after, @step) { return moved }
  relisted(after, @step, was_out_of_order: is_out_of_order(@roast, @step))
}

fn Move.changed(self, cue: Cue, percent: Int) -> Recipe {
  var recipe = @roast.recipe
  recipe.set_cue(@step, cue)
  if edit recipe.keyframes.get(@step) is some(keyframe) {
    keyframe.level = (keyframe.level + percent).clamp(0, 100)
  }

  recipe
}
