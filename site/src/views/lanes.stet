// A lane shows how one control moves in each batch, and holds its keyframes.
import ../rules/recipe { Control }
import ../rules/roast { Roast }
import ../state/axis
import ../state/bench
import ../state/steps
import ./drawing { MinuteLines, Plot, points }
import ./handles { Handle, HandleTrack }
import ./symbols { ControlIcon }

pub view Lane(control: Control) {
  fn add_keyframe(event: PointerEvent) {
    if event.x < 0.0 { return }  // The label hangs outside the lane.
    height = (100.0 - event.y / max(event.height, 1.0) * 100.0).round().to_int_clamped(0, 100)
    level = bench.followed.batch.trims.recipe_level(control, height, height)
    steps.add(control, min(axis.seconds_in(event.x, event.width), bench.longest), level)
  }

  <HandleTrack
    class="lane lane-{control.name} control-{control.name}"
    aria-label="{control.label} keyframes"
    tabindex="-1"
    on.dblclick={add_keyframe(event)}
  >
    <span class="label"><ControlIcon control={control}/>{control.label}</span>
    <Plot top={100}>
      <MinuteLines top={100}/>
      <polygon
        class="level-area"
        points="0,0 {level_line(bench.followed, control)} {bench.followed.duration()},0"
      />
      for roast in bench.roasts key roast.batch.id {
        <polyline
          class="level batch-{roast.batch.id}"
          class.followed={bench.is_followed(roast.batch.id)}
          points={level_line(roast, control)}
        />
      }
    </Plot>
    for step, keyframe in bench.followed.trimmed.keyframes {
      if keyframe.control == control {
        <Handle id={:keyframe(keyframe.id)} step={step} height={keyframe.level}/>
      }
    }
  </HandleTrack>
}

fn level_line(roast: Roast, control: Control) -> Text {
  points(0, roast.duration(), 2, second => F64(roast.at(second).level(control)))
}
