// The recipe as a list, in the order in which its steps are meant to fire.
import icons { Icon }
import extra/sortable { Sortable }
import ../rules/editing { StepId, step_of }
import ../rules/listing { in_firing_order }
import ../rules/order { find_jumps }
import ../rules/recipe { Control, Keyframe }
import ../rules/retime { anchor_of }
import ../rules/tying { bean_cues, tied_to_clock }
import ../rules/warnings { warning_for }
import ../rules/wording { clock, listed }
import ../state/bench
import ../state/layout { steady }
import ../state/playback
import ../state/steps
import ./fields { NameField }
import ./step_editor { ChargeEditor, DropEditor, KeyframeEditor }
import ./symbols { AnchorIcon, ControlIcon }

live recipe = bench.plan.recipe

pub view RecipePanel() {
  <section class="recipe panel" aria-label="Recipe" tabindex="-1">
    <NameField
      class="recipe-name"
      aria-label="Recipe name"
      name={@recipe.name}
      on.rename={bench.change(plan => plan.recipe.name = value)}
    />
    <p class="hint muted">
      "Steps are listed as you mean them to fire. The times are {bench.followed.batch.name}'s."
    </p>
    <div class="steps">
      <ChargeRow/>
      <Sortable
        items={@recipe.keyframes}
        id={keyframe => keyframe.id}
        name={keyframe => wording.change(keyframe)}
        label="Keyframes"
        class="keyframes"
        by_handle_only
        on.move={bench.change(plan => value.apply(edit plan.recipe.keyframes, it => it.id))}
      >
        view row(keyframe) { <KeyframeRow keyframe={keyframe}/> }
      </Sortable>
      if @recipe.keyframes.is_empty() {
        <p class="no-keyframes muted">
          "There are no keyframes yet, so the heat and air never change."
        </p>
      }
      <StepRow id={:drop} step={@recipe.drop_step()} title="Drop">
        <DropEditor recipe={@recipe}/>
      </StepRow>
    </div>
    <div class="add-steps" role="group" aria-label="Add a keyframe at the playhead">
      for control in Control.all {
        <button
          data-tip="At {clock(min(playback.now, bench.followed.duration()))}"
          on.click={steps.add_at_playhead(control)}
        >
          <ControlIcon control={control}/>"Add {control.name}"
        </button>
      }
    </div>
    <WholeRecipe/>
  </section>
}

view WholeRecipe() {
  live by_clock = tied_to_clock(bench.followed)
  live sorted = in_firing_order(bench.followed)

  <div class="whole-recipe">
    <p class="hint muted">
      "Keep {bench.followed.batch.name}'s timing, and see what the others do:"
    </p>
    <button disabled={@by_clock == @recipe} on.click={steps.set_recipe(@by_clock)}>
      <Icon name={icons.clock}/>"Tie all to the clock"
    </button>
    <button disabled={bean_cues(bench.followed).is_empty()} on.click={steps.tie_to_beans()}>
      <Icon name={icons.bean}/>"Tie all to the beans"
    </button>
    if not find_jumps(bench.followed.log.fired_at).is_empty() {
      <button class="sort-steps" on.click={steps.set_recipe(@sorted)}>
        <Icon name={icons.list_ordered}/>"List the steps as they fire"
      </button>
    }
  </div>
}

view ChargeRow() {
  var is_open = false

  <div class="step" class.open={@is_open}>
    <button
      class="plain summary"
      aria-label="Charge"
      aria-expanded={@is_open}
      on.click={@is_open = not @is_open}
    >
      <span class="number"><Icon name={icons.bean}/></span>
      <span class="what">
        <b>"Charge "</b>
        <small>"{@recipe.preheat} °C drum, {@recipe.heat}% heat, {@recipe.air}% air"</small>
      </span>
      <span class="when">"0:00"</span>
    </button>
    if @is_open { <ChargeEditor recipe={@recipe}/> }
  </div>
}

view KeyframeRow(keyframe: Keyframe) {
  step = step_of(@recipe, :keyframe(keyframe.id)) else return

  <StepRow
    class="control-{keyframe.control.name}"
    id={:keyframe(keyframe.id)}
    step={step}
    title={wording.change(keyframe)}
  >
    <KeyframeEditor keyframe={keyframe} step={step}/>
  </StepRow>
}

// `children` is the step's editor, which shows while the step is chosen.
view StepRow(id: StepId, step: Size, title: Str, children: view(), ...div) {
  live cue = bench.followed.log.cues[step]
  live fired = bench.followed.fired_at(step)
  live is_open = steps.chosen == id

  <div
    class="step"
    class.open={@is_open}
    class.fired={@fired is some(second) and second <= playback.now}
    ...
  >
    <button
      class="plain summary"
      aria-label="Step {step + 1}: {wording.step(@recipe, step)}"
      aria-expanded={@is_open}
      on.click={steps.choose(if @is_open { none } else { some(id) })}
    >
      <span class="number">"{step + 1}"</span>
      <span class="what">
        <b>"{title} "</b>
        <small><AnchorIcon anchor={anchor_of(@cue)}/>"at {wording.milestone(@cue)}"</small>
        <Warning step={step}/>
      </span>
      <span class="when">{@fired.map(second => clock(second)) else "never"}</span>
    </button>
    if @is_open { children() }
  </div>
}

view Warning(step: Size) {
  live shown = steady(warning_for(bench.roasts, step))
  warning = @shown.value else return

  match warning {
    :left_waiting(names) => <span class="badge danger">"Left waiting in {listed(names)}"</span>
    :out_of_order(names) => <span class="badge warning">"Out of order in {listed(names)}"</span>
  }
}
