import widgets/dialog
import widgets/shortcuts
import ../state/commands

pub view Help(on.close) {
  <dialog.Dialog class="help" aria-label="How it works" on.close={on.close()}>
    <header class="row">
      <h2>"How it works"</h2>
      <button class="end" on.click={on.close()}>"Close"</button>
    </header>
    <p>
      "A heavy or wet batch heats slowly, so a change at 6:00 finds each batch in a different state. "
      "Tie it to what the beans are doing, and it waits until each is ready."
    </p>
    <div class="columns">
      <dl class="terms">
        <Term name="Keyframe">
          "Turns the heat or the air to a new level, once, when its time, its temperature or first "
          "crack comes. Its glide is how long the turn takes."
        </Term>
        <Term name="Charge and drop">
          "The beans go in, and come out. A roast that's never dropped is cut off at 20:00."
        </Term>
        <Term name="Phases">
          "Drying lasts until the beans yellow at 150 °C, browning until they begin to pop at first "
          "crack, near 196 °C, and development until the drop."
        </Term>
        <Term name="Stall">
          "Half a minute or more in which the beans rise by under 2 °C a minute."
        </Term>
        <Term name="Out of order">"A step fires sooner than one that's listed above it."</Term>
        <Term name="Trims">
          "A batch's own corrections. Its drum trim is added to the charge temperature, and its heat "
          "trim to every heat level but 0%."
        </Term>
        <Term name="Fit">
          "Gives each other batch the trims that bring its phases and color closest to the followed "
          "one's, with no findings. Fit again after an edit."
        </Term>
        <Term name="Color">"From 0 for green to 100 for black."</Term>
        <Term name="Match">
          "Batches match if they're within 3 points of color, 1:00 of roast time and 3 points of "
          "development share, unless one burns, never cracks or is cut off."
        </Term>
      </dl>
      <div class="stack">
        <shortcuts.Sheet commands={commands.all}/>
        <p class="muted">
          "On a keyframe in a lane, the arrow keys move it, Shift makes the steps larger, and Delete "
          "removes it. Escape gives up a drag."
        </p>
      </div>
    </div>
    <p class="muted">
      "The heat model is a simple one, and isn't calibrated to your roaster. Use it to compare "
      "recipes, and not to predict a real roast to the second."
    </p>
  </dialog.Dialog>
}

view Term(name: Str, children: view()) {
  <dt>{name}</dt>
  <dd>children()</dd>
}
