import ../rules/phases { Phase, Phases }
import ../rules/roast { Roast }
import ../rules/wording { clock }
import ../state/axis
import ../state/bench
import ./handles { Handle, HandleTrack }

// A batch's phases, end to end along the time axis. The followed one ends in the drop's handle.
pub view PhaseBar(roast: Roast) {
  live phases = Phases(roast)

  <HandleTrack class="phases batch-{roast.batch.id}" aria-label="Phases of {roast.batch.name}">
    <span class="label">{roast.batch.name}</span>
    for phase in Phase.all {
      length = @phases.length(phase)
      if length > 0 {
        <div
          class="phase phase-{phase.name}"
          style.left="{axis.across(@phases.start(phase))}%"
          style.width="{axis.across(length)}%"
        >
          <span>"{phase.label} "</span><b>{clock(length)}</b>
        </div>
      }
    }
    if bench.is_followed(roast.batch.id) {
      <Handle id={:drop} step={roast.recipe.drop_step()} height={50}/>
    }
  </HandleTrack>
}
