import ../rules/recipe { Control }
import ../state/bench
import ./chart { Chart }
import ./lanes { Lane }
import ./phase_bars { PhaseBar }
import ./transport { Playhead, Ruler, Transport }

pub view Timeline() {
  <section id="timeline" class="timeline panel" aria-label="Timeline">
    <Transport/>
    <div class="tracks">
      <Ruler/>
      <Chart/>
      for control in Control.all { <Lane control={control}/> }
      for roast in bench.roasts key roast.batch.id { <PhaseBar roast={roast}/> }
      <Playhead/>
    </div>
    <p class="hint muted">
      "Drag a keyframe to move it, or double-click a lane to add one. They're placed for "
      <b class="batch-name batch-{bench.followed.batch.id}">{bench.followed.batch.name}</b>
      ", and you can choose another batch above."
    </p>
  </section>
}
