// Moving a step on the timeline, by the pointer or by the arrow keys.
import ../rules/batch { BatchId }
import ../rules/editing { StepId, step_of }
import ../rules/moving { Move }
import ../rules/plan { Plan }
import ./axis
import ./bench
import ./steps

// A press has to go this many pixels along an axis before it moves the step that way. So a click
// changes nothing, and a drag that's meant to be straight up leaves the cue alone.
const slack = 5.0

data Drag {
  plan: Plan,
  batch: BatchId,
  move: Move,
  pointer: Int,
  x: F64,
  y: F64,
  moves_across: Bool = false,
  moves_up: Bool = false,
}

var drag: Drag? = none

pub live is_dragging = @drag is not none

// If the plan changes under a drag, as from another tab, finishing it would overwrite that change.
// If another batch is followed, the handle has jumped from under the pointer, or gone.
task end_stale_drag {
  restart on bench.saved_plan, bench.followed.batch.id

  held = @drag else return
  if held.plan != bench.saved_plan or not bench.is_followed(held.batch) { cancel() }
}

task end_abandoned_drag {
  run while @is_dragging

  await wait_for_leaving()
  cancel()
}

// A button that's let go in another tab or window may never be reported to this one.
pub fn wait_for_leaving() { await Window.wait_for(["blur", "visibilitychange"]) }

pub fn begin(id: StepId, event: PointerEvent) {
  if event.button != 0 or (@drag is some(held) and held.pointer != event.id) { return }
  cancel()
  step = step_of(bench.plan.recipe, id) else return
  steps.choose(id)
  @drag = Drag {
    plan: bench.saved_plan,
    batch: bench.followed.batch.id,
    move: Move(bench.followed, step),
    pointer: event.id,
    x: event.client_x,
    y: event.client_y,
  }

  axis.hold()
}

// The event is the track's, so it has the track's size.
pub fn follow(event: PointerEvent) {
  edit held = @drag else return
  if event.id != held.pointer { return }
  (across, up) = (event.client_x - held.x, held.y - event.client_y)
  held.moves_across = held.moves_across or across.abs() > slack
  held.moves_up = held.moves_up or up.abs() > slack

  seconds = if held.moves_across { axis.seconds_in(across, event.width) } else { 0 }
  percent = if held.moves_up {
    (up / max(event.height, 1.0) * 100.0).round().to_int_clamped(-100, 100)
  } else {
    0
  }

  recipe = held.move.by(seconds, percent)
  bench.preview(plan => plan.recipe = recipe)
}

pub fn finish(event: PointerEvent) {
  held = @drag else return
  if event.id != held.pointer { return }
  steps.set_recipe(held.move.settled(bench.plan.recipe))
  cancel()
}

pub fn cancel() {
  @drag = none
  bench.cancel_preview()
  axis.release()
}

// Each of `later` and `higher` counts notches, and may be negative.
pub fn nudge(id: StepId, later: Int, higher: Int) {
  if @is_dragging { return }
  move = Move(bench.followed, step_of(bench.plan.recipe, id) else return)
  steps.set_recipe(move.settled(move.nudged(later, higher)))
}
