// The settings that open under a row of the recipe.
import icons { Icon }
import ../rules/cue { Cue, time_limit }
import ../rules/editing { StepId }
import ../rules/moving { place_of }
import ../rules/recipe { Keyframe, Recipe }
import ../rules/retime { Anchor, anchor_of, cue_at }
import ../rules/wording { clock }
import ../state/bench
import ../state/steps
import ./fields { Setting }
import ./symbols { AnchorIcon }

pub view ChargeEditor(recipe: Recipe) {
  fn adjust(change: fn(edit Recipe)) { bench.adjust(plan => change(edit plan.recipe)) }

  <div class="editor settings">
    <Setting
      label="Preheat"
      amount={recipe.preheat}
      least={100}
      most={250}
      unit={:degrees}
      on.adjust={adjust(it => it.preheat = value)}
    />
    <Setting
      label="First heat"
      amount={recipe.heat}
      most={100}
      unit={:percent}
      on.adjust={adjust(it => it.heat = value)}
    />
    <Setting
      label="First air"
      amount={recipe.air}
      most={100}
      unit={:percent}
      on.adjust={adjust(it => it.air = value)}
    />
  </div>
}

pub view KeyframeEditor(keyframe: Keyframe, step: Size) {
  <div class="editor settings">
    <CueEditor id={:keyframe(keyframe.id)} step={step} cue={keyframe.cue}/>
    <Setting
      label="Level"
      amount={keyframe.level}
      most={100}
      unit={:percent}
      on.adjust={steps.adjust_keyframe(keyframe.id, it => it.level = value)}
    />
    <Setting
      label="Glide"
      amount={keyframe.glide}
      most={time_limit}
      slides_to={120}
      unit={:time}
      on.adjust={steps.adjust_keyframe(keyframe.id, it => it.glide = value)}
    />
    <div class="editor-end">
      <FiringTimes step={step}/>
      <button
        class="ghost icon small"
        aria-label="Delete step {step + 1}"
        data-tip="Delete"
        on.click={steps.remove(keyframe.id)}
      >
        <Icon name={icons.trash_2}/>
      </button>
    </div>
  </div>
}

pub view DropEditor(recipe: Recipe) {
  <div class="editor settings">
    <CueEditor id={:drop} step={recipe.drop_step()} cue={recipe.drop}/>
    <FiringTimes step={recipe.drop_step()}/>
  </div>
}

view CueEditor(id: StepId, step: Size, cue: Cue) {
  // The step stays where it is in the followed batch, as nearly as its new kind of cue allows.
  fn tie_to(anchor: Anchor) {
    if anchor == anchor_of(cue) { return }
    var recipe = copy bench.plan.recipe
    recipe.set_cue(step, cue_at(bench.followed, anchor, place_of(bench.followed, step)))
    steps.set_recipe(recipe)
  }

  <div class="segmented anchors" role="group" aria-label="Tied to">
    for anchor in Anchor.all {
      <button class="small" aria-pressed={anchor == anchor_of(cue)} on.click={tie_to(anchor)}>
        <AnchorIcon anchor={anchor}/>{anchor.label}
      </button>
    }
  </div>
  match cue {
    :time(second) => <Setting
      label="Time"
      amount={second}
      most={time_limit}
      unit={:time}
      on.adjust={steps.adjust_cue(id, :time(value))}
    />
    :temperature(degrees) => <Setting
      label="Beans at"
      amount={degrees}
      least={30}
      most={250}
      unit={:degrees}
      on.adjust={steps.adjust_cue(id, :temperature(value))}
    />
    :crack(delay) => <Setting
      label="Delay"
      amount={delay}
      most={time_limit}
      slides_to={240}
      unit={:time}
      on.adjust={steps.adjust_cue(id, :crack(value))}
    />
  }
}

view FiringTimes(step: Size) {
  <ul class="firing-times" aria-label="When it fires">
    for roast in bench.roasts key roast.batch.id {
      <li class="batch-{roast.batch.id}">
        <span class="batch-name">"{roast.batch.name} "</span>
        <b>{roast.fired_at(step).map(second => clock(second)) else "never"}</b>
      </li>
    }
  </ul>
}
