import ../rules/phases { Phase, Phases }
import ../rules/roast { Roast }
import ../rules/wording { clock }
import ../state/axis

// A batch's phases, end to end along the time axis.
pub view PhaseBar(roast: Roast) {
  live phases = Phases(roast)

  <div
    class="track phases batch-{roast.batch.id}"
    role="group"
    aria-label="Phases of {roast.batch.name}"
  >
    <span class="label">{roast.batch.name}</span>
    for phase in Phase.all {
      length = @phases.length(phase)
      if length > 0 {
        <div
          class="phase phase-{phase.name}"
          style.left="{axis.across(@phases.start(phase))}%"
          style.width="{axis.across(length)}%"
        >
          <span>"{phase.label} "</span><b>{clock(length)}</b>
        </div>
      }
    }
  </div>
}
