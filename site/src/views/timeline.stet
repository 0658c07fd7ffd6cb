import ../rules/wording { clock }
import ../state/axis
import ./chart { Chart }

pub view Timeline() {
  <section class="timeline panel" aria-label="Timeline">
    <div class="tracks">
      <Ruler/>
      <Chart/>
    </div>
  </section>
}

view Ruler() {
  <div class="track ruler">
    for second in axis.ticks {
      <span style.left="{axis.across(second)}%">{clock(second)}</span>
    }
  </div>
}
