// A lane shows how one control moves in each batch.
import ../rules/recipe { Control }
import ../rules/roast { Roast }
import ../state/bench
import ./drawing { MinuteLines, Plot, points }
import ./symbols { ControlIcon }

pub view Lane(control: Control) {
  <div class="track lane lane-{control.name}" role="group" aria-label="{control.label} keyframes">
    <span class="label"><ControlIcon control={control}/>{control.label}</span>
    <Plot top={100}>
      <MinuteLines top={100}/>
      <polygon
        class="level-area"
        points="0,0 {level_line(bench.followed, control)} {bench.followed.duration()},0"
      />
      for roast in bench.roasts key roast.batch.id {
        <polyline
          class="level batch-{roast.batch.id}"
          class.followed={roast.batch.id == bench.followed.batch.id}
          points={level_line(roast, control)}
        />
      }
    </Plot>
  </div>
}

fn level_line(roast: Roast, control: Control) -> Text {
  points(0, roast.duration(), 2, second => F64(roast.at(second).level(control)))
}
