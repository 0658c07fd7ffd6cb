// What's typed counts as soon as the pointer is pressed elsewhere. If a warning or a badge came or
// went just then, the page would shift under the pointer, and the click would miss.
var is_held = false

pub action hold_until_click() {
  restart if running

  @is_held = true
  await race(() => await Window.wait_for(["click"]), () => await sleep(1s))
  @is_held = false
}

// Follows a value that takes up room on the page, except while the layout is held.
pub helper steady<T: Copy + Owned + Equal>(current: T) {
  var kept = current
  pub live value = if @is_held { @kept } else { current }

  task keep_up {
    restart on current, @is_held

    if not @is_held { @kept = current }
  }
}
