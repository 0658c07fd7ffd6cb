import ../rules/recipe { Control }
import ../state/bench
import ./chart { Chart }
import ./lanes { Lane }
import ./phase_bars { PhaseBar }
import ./transport { Playhead, Ruler, Transport }

pub view Timeline() {
  <section id="timeline" class="timeline panel" aria-label="Timeline">
    <Transport/>
    <div class="tracks">
      <Ruler/>
      <Chart/>
      for control in Control.all { <Lane control={control}/> }
      for roast in bench.roasts key roast.batch.id { <PhaseBar roast={roast}/> }
      <Playhead/>
    </div>
  </section>
}
