// The steps as they sit on the timeline, where they fire in the followed batch.
import ../rules/editing { StepId }
import ../rules/moving { place_of }
import ../rules/retime { anchor_of }
import ../rules/wording
import ../state/axis
import ../state/bench
import ../state/dragging
import ../state/steps
import ./symbols { AnchorIcon }

// A track that has handles in it. Their moves bubble up to this, which knows its own size.
pub view HandleTrack(children: view(), ...div) {
  <div
    class="track"
    role="group"
    on.pointermove={dragging.follow(event)}
    on.pointerup={dragging.finish(event)}
    on.pointercancel={dragging.cancel()}
    ...
  >
    children()
  </div>
}

// `height` is a percentage of the track's. The track handles the moves, but the empty
// on.pointermove is what makes the handle keep the pointer when a drag goes outside the track.
pub view Handle(id: StepId, step: Size, height: Int) {
  live roast = bench.followed
  live is_waiting = @roast.fired_at(step) is none

  fn press(event: KeyEvent) {
    if event.ctrl or event.meta or event.alt { return }
    notches = if event.shift { 5 } else { 1 }
    match event.key {
      "ArrowLeft" => dragging.nudge(id, -notches, 0)
      "ArrowRight" => dragging.nudge(id, notches, 0)
      "ArrowDown" => dragging.nudge(id, 0, -notches)
      "ArrowUp" => dragging.nudge(id, 0, notches)
      "Delete" | "Backspace" => if id is :keyframe(number) and not dragging.is_dragging {
        steps.remove(number)
      }
      else => return
    }

    event.prevent_default()
    event.stop_propagation()
  }

  <button
    class="plain handle"
    class.waiting={@is_waiting}
    aria-label="Move step {step + 1}"
    aria-pressed={steps.chosen == id}
    data-tip="{wording.step(@roast.trimmed, step)}{if @is_waiting { ", which never fires" } else { "" }}"
    style.left="{axis.across(place_of(@roast, step))}%"
    style.bottom="{height}%"
    on.pointerdown={dragging.begin(id, event)}
    on.pointermove={}
    on.click={steps.choose(id)}
    on.dblclick={event.stop_propagation()}
    on.keydown={press(event)}
  >
    <AnchorIcon anchor={anchor_of(@roast.log.cues[step])}/>
    if id is :drop { "Drop" } else { "{step + 1}" }
  </button>
}
