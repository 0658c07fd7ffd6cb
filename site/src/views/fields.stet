import widgets/toasts
import ../rules/batch { Name }
import ../rules/units { Unit }
import ../state/bench
import ../state/layout

// A slider and a field for one number. The caller passes each value that `on.adjust` gives it to
// bench.adjust, and this ends the step. A slider stops at `slides_to`, if few people need more.
// The number has to be a multiple of `step`.
pub view Setting(
  label: Str,
  amount: Int,
  most: Int,
  unit: Unit,
  least: Int = 0,
  step: Int = 1,
  slides_to: Int? = none,
  on.adjust: Int,
) {
  fn enter(typed: Str) {
    if unit.read(typed) is some(number) and least <= number <= most and number % step == 0 {
      on.adjust(number)
      bench.end_step()
    } else {
      range = "from {unit.write(least)} to {unit.write(most)} {unit.symbol}"
      in_steps = if step == 1 { "" } else { ", in steps of {step}" }
      toasts.show("{label} has to be {range}{in_steps}.", kind: :warning)
    }
  }

  // A slide that's cut short reports no change, so its step is still open when the next begins.
  <div class="setting" on.pointerdown={bench.end_step()}>
    <span>{label}</span>
    <input
      type="range"
      aria-label="{label} slider"
      aria-valuetext="{unit.write(amount)} {unit.symbol}"
      min={least}
      max={slides_to else most}
      step={step}
      value={amount}
      on.input={on.adjust(value)}
      on.change={bench.end_step()}
    />
    <span class="input">
      <Entry aria-label={label} text={unit.write(amount)} on.enter={enter(value)}/>
      <span>{unit.symbol}</span>
    </span>
  </div>
}

pub view NameField(name: Str, on.rename: Name, ...input) {
  fn enter(typed: Str) {
    if Name.of(typed.trim()) is some(valid) {
      on.rename(valid)
    } else {
      toasts.show("A name needs 1 to 40 characters.", kind: :warning)
    }
  }

  <Entry maxlength="40" text={name} on.enter={enter(value)} .../>
}

// A text field that hands over what's typed once the person has finished with it. The browser's
// own change comes too late if a press elsewhere takes the field away, or if the page is closed.
view Entry(text: Str, on.enter: Text, ...input) {
  var typed: Text? = none

  // The call is awaited so that it's made even if the field has gone.
  action finish() {
    overlap if running

    if @typed.take() is some(finished) { await on.enter(finished) }
  }

  fn finish_on_press() {
    if @typed is not none { layout.hold_until_click() }
    finish()
  }

  // A press that closes a popover takes the field away before this hears of it.
  task finish_on_leaving {
    on_exit(() => finish_on_press())
    loop {
      await race(
        () => await Window.wait_for_press_outside(":focus"),
        () => await Window.wait_for(["pagehide"]),
      )
      finish_on_press()
    }
  }

  <input
    value={@typed else text}
    on.input={@typed = value}
    on.change={finish()}
    on.blur={finish()}
    on.keydown.escape={@typed = none}
    ...
  />
}
