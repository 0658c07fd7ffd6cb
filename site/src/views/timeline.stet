import ./chart { Chart }
import ./transport { Playhead, Ruler, Transport }

pub view Timeline() {
  <section class="timeline panel" aria-label="Timeline">
    <Transport/>
    <div class="tracks">
      <Ruler/>
      <Chart/>
      <Playhead/>
    </div>
  </section>
}
