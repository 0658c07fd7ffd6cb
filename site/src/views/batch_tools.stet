// What can be done with all of the batches at once.
import icons { Icon }
import ../rules/wording { listed }
import ../state/bench
import ../state/fitting
import ../state/layout { steady }

pub view BatchTools(on.sheets) {
  <div class="batch-tools row">
    <button
      class="fit"
      disabled={fitting.obstacle is not none}
      aria-busy={fitting.fit_to_followed.running}
      aria-describedby="fit-status"
      on.click={fitting.fit_to_followed()}
    >
      <Icon name={icons.sliders_horizontal}/>"Fit the others to {bench.followed.batch.name}"
    </button>
    <p id="fit-status" role="status"><FitStatus/></p>
    <button class="end" on.click={on.sheets()}>
      <Icon name={icons.printer}/>"Roast sheets"
    </button>
  </div>
}

view FitStatus() {
  live obstacle = steady(fitting.obstacle)
  live unfitted = steady(fitting.unfitted)

  if fitting.fit_to_followed.running {
    <span class="muted">"Fitting…"</span>
  } else if @obstacle.value is some(obstacle) {
    <span class="muted">
      match obstacle {
        :no_others => "There's no other batch to fit."
        :has_findings => "{bench.followed.batch.name} has a finding. Mend that first, or follow another batch."
      }
    </span>
  } else if not @unfitted.value.is_empty() {
    <span class="warning">
      "{listed(@unfitted.value)} couldn't be fitted, since no trims give the all-clear."
    </span>
  }
}
