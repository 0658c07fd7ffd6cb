// Fits the other batches to the followed one. That's a thousand roasts for each, so a worker does
// it, and the page goes on meanwhile.
import worker
import widgets/toasts
import ../rules/fit { Fit, fit_others }
import ../rules/roast { Roast }
import ./bench

var latest: Fit? = none

// This goes by the saved plan. A reason that came and went with a drag's preview would move the
// timeline under the pointer.
live followed_batch = bench.followed.batch
live target = Roast(bench.saved_plan.recipe, @followed_batch)

pub live obstacle = fit.obstacle(bench.saved_plan, @target)

// What a fit said is true only of the plan that it left.
pub live unfitted = if @latest is some(done) and done.plan == bench.saved_plan {
  done.unfitted
} else {
  []
}

pub action fit_to_followed() {
  skip if running

  (before, roast) = (bench.saved_plan, @target)

  // A page that has gone offline may be unable to load the worker.
  done = (await worker.run(() => fit_others(before, roast))) else fit_others(before, roast)

  bench.catch_up()
  if bench.saved_plan != before {
    return toasts.show("The plan changed during the fit, so nothing was fitted.", kind: :warning)
  }

  bench.change(plan => plan = done.plan)
  @latest = done
  if done.unfitted.is_empty() {
    toasts.show("Fitted the others to {roast.batch.name}.", kind: :success)
  }
}
