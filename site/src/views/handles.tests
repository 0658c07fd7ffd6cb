import test_tabs { BrowserTab, css, open_blank_tab, open_tab }
import ./actions {
  enter, has_style, lift_first_step, load, open_wide, point, roast_time, step_times, trim,
}

with test_tabs

test "a keyframe that's tied to a temperature stays tied to one" {
  tab = open_wide()
  point(tab, ".lane-heat", 242, 75)
  tab.pointer_down()
  point(tab, ".lane-heat", 181, 75)
  tab.pointer_up()
  expect tab.is_visible("Step 2: Heat to 75% at 130 °C")
}

test "Escape gives up a drag, and a click only chooses" {
  tab = open_wide()
  lift_first_step(tab, 420, 70)
  tab.press("escape")
  point(tab, ".lane-air", 450, 80)
  tab.pointer_up()
  expect tab.is_visible("Step 1: Air to 45% at 2:00")
  tab.click("Move step 4")
  expect tab.value("Beans at") == "180" and tab.is_disabled("Undo")
}

test "a touch that the browser takes over changes nothing" {
  tab = open_blank_tab()
  tab.add_touch_screen()
  tab.visit("/")
  tab.finger_down("Move step 1", 10.0, 10.0)
  tab.finger_move("Move step 1", 70.0, 10.0)
  expect not tab.is_visible("Step 1: Air to 45% at 2:00")
  tab.cancel_touch()
  expect tab.is_visible("Step 1: Air to 45% at 2:00") and tab.is_disabled("Undo")
}

test "another tab's change ends a drag, and isn't overwritten" {
  (tab, other) = (open_wide(), open_tab("/"))
  lift_first_step(tab, 420, 70)
  other.press_in("Move step 2", "delete")
  point(tab, ".lane-air", 450, 80)
  tab.pointer_up()
  expect tab.is_visible("Step 1: Air to 45% at 2:00")
    and tab.is_visible("Step 2: Air to 60% at 5:30")
}

test "the drop is dragged by its handle" {
  tab = open_wide()
  point(tab, ".phases.batch-1", 590, 50)
  tab.pointer_down()
  point(tab, ".phases.batch-1", 620, 50)
  tab.pointer_up()
  expect tab.is_visible("Step 7: Drop at first crack + 2:10")
}

test "the keys move a keyframe, keep the focus on it, and delete it" {
  tab = open_tab("/")
  tab.press_in("Move step 2", "shift+down")
  for _ in 0..7 { tab.press("shift+right") }
  tab.press("left")
  expect tab.is_visible("Step 4: Heat to 70% at 184 °C") and tab.is_focused("Move step 4")
  tab.press("delete")
  expect tab.count(css(".lane .handle")) == 5
}

test "the keys move the drop along, but can't raise, lower or delete it" {
  tab = open_tab("/")
  page = tab.texts(css(".step .what, .results tbody tr"))
  for key in ["up", "down", "delete"] {
    tab.press_in("Move step 7", key)
    expect tab.texts(css(".step .what, .results tbody tr")) == page and tab.is_disabled("Undo")
  }

  tab.press("shift+left")
  expect tab.is_visible("Step 7: Drop at first crack + 1:15") and roast_time(tab) == "9:11"
}

test "a drag that's straight up leaves the cue alone, and one that's level leaves the level" {
  tab = open_wide()
  point(tab, ".lane-air", 120, 45)
  tab.pointer_down()
  point(tab, ".lane-air", 123, 80)
  tab.pointer_up()
  expect tab.is_visible("Step 1: Air to 80% at 2:00")
  tab.click("Undo")  // That made the roasts longer, and the axis with them.

  point(tab, ".lane-air", 120, 45)
  tab.pointer_down()
  point(tab, ".lane-air", 180, 42)
  tab.pointer_up()
  expect tab.is_visible("Step 1: Air to 45% at 3:00")
}

test "the keys change nothing during a drag" {
  tab = open_wide()
  lift_first_step(tab, 240, 70)
  for key in ["right", "delete", "h"] { tab.press(key) }
  tab.pointer_up()
  expect tab.is_visible("Step 1: Air to 70% at 4:00") and tab.count(css(".lane .handle")) == 6
  tab.click("Undo")
  expect tab.is_visible("Step 1: Air to 45% at 2:00") and tab.is_disabled("Undo")
}

test "a keyframe that never fires waits at the end of the followed roast" {
  tab = open_wide()
  tab.click("Step 3: Air to 60% at 5:30")
  enter(tab, "Time", "11:00")
  expect tab.texts(css(".handle.waiting")) == ["3"]
  expect tab.attribute("Move step 3", "data-tip") == "Air to 60% at 11:00, which never fires"

  (waiting, drop) = (tab.bounding_box("Move step 3"), tab.bounding_box("Move step 7"))
  expect drop.x - waiting.width <= waiting.x <= drop.x + drop.width
  tab.click("Río Claro")
  expect tab.count(css(".handle.waiting")) == 0
}

test "the axis holds still during a drag that makes the roasts longer" {
  tab = open_wide()
  lift_first_step(tab, 120, 100)
  expect tab.attribute("Playhead", "max") == "840"
  tab.pointer_up()
  expect tab.attribute("Playhead", "max") != "840"
}

test "the right button doesn't take hold of a keyframe" {
  tab = open_wide()
  tab.right_click("Move step 1")
  expect tab.attribute("Move step 1", "aria-pressed") == "false"
}

test "a level that's typed is kept when another keyframe is then dragged" {
  tab = open_wide()
  tab.click("Move step 6")
  tab.type("Level", "81")
  lift_first_step(tab, 180, 45)
  tab.pointer_up()
  expect tab.is_visible("Step 6: Air to 81% at first crack + 0:30")
  expect tab.is_visible("Step 1: Air to 45% at 3:00")
}

test "a keyframe that waits isn't made sooner by dragging it later" {
  tab = open_wide()
  tab.click("Step 3: Air to 60% at 5:30")
  enter(tab, "Time", "11:00")
  tab.hover("Move step 3")
  tab.pointer_down()
  point(tab, ".lane-air", 700, 60)
  tab.pointer_up()
  expect tab.value("Time") == "11:00"
}

test "a keyframe that waits on a crack that never comes can't be dragged into the roast" {
  tab = open_wide()
  load(tab, "Too gentle")
  tab.click("Río Claro")
  lane = tab.bounding_box(css(".lane-air"))
  tab.hover("Move step 4")
  tab.pointer_down()
  tab.point_at(css(".lane-air"), lane.width * 600.0 / 1320.0, lane.height * 0.2)
  tab.pointer_up()
  expect tab.is_visible("Step 4: Air to 80% at first crack") and tab.texts(step_times)[4] == "never"
  tab.click("Undo")
  expect tab.value("Recipe name") == "House sample roast"
}

fn lift_drop(tab: BrowserTab) {
  point(tab, ".phases.batch-1", 590, 50)
  tab.pointer_down()
  point(tab, ".phases.batch-1", 500, 50)
}

// A lane would hear the release, even of a handle that had gone.
fn let_go_over_chart(tab: BrowserTab) {
  point(tab, ".chart", 500, 50)
  tab.pointer_up()
}

test "following another batch gives up a drag of the drop" {
  tab = open_wide()
  lift_drop(tab)
  tab.press_in("Alto Sol", "enter")
  let_go_over_chart(tab)
  expect tab.is_visible("Step 7: Drop at first crack + 1:40")
}

test "once a drag is let go, what's shown is saved and the keys work, whatever was pressed in it" {
  set_time_limit(120s)
  tab = open_wide()
  if each(true, false) { lift_drop(tab) } else { lift_first_step(tab, 240, 70) }
  tab.press_in(
    each("Alto Sol", "Add a batch", "Add heat", "Tie all to the clock", "Play", css(".fit")),
    "enter",
  )
  let_go_over_chart(tab)
  expect tab.texts(css(".step .what")) == open_tab("/").texts(css(".step .what"))

  keyframes = tab.count(css(".lane .handle"))
  tab.press_in("Back to the start", "a")
  expect tab.count(css(".lane .handle")) == keyframes + 1
}

test "a handle is at its trimmed level, and a drag changes the recipe's by as much" {
  // The trim takes step 2's 75% past the top of the lane.
  tab = open_wide()
  trim(tab, "La Loma", 0, 30)
  expect has_style(tab, "Move step 2", "bottom: 100%")
    and has_style(tab, "Move step 1", "bottom: 45%")
  expect tab.attribute("Move step 2", "data-tip") == "Heat to 100% at 150 °C"

  handle = tab.bounding_box("Move step 2")
  lane = tab.bounding_box(css(".lane-heat"))
  x = handle.x + handle.width / 2.0 - lane.x
  tab.point_at(css(".lane-heat"), x, 0.0)
  tab.pointer_down()
  tab.point_at(css(".lane-heat"), x, lane.height * 0.2)
  tab.pointer_up()
  expect tab.is_visible("Step 2: Heat to 55% at 150 °C")
    and has_style(tab, "Move step 2", "bottom: 85%")
}

test "a finding that comes during a drag doesn't move the lanes on a phone" {
  tab = open_tab("/")
  tab.resize(390, 1400)
  lane = tab.bounding_box(css(".lane-air"))
  lift_first_step(tab, 420, 70)
  expect tab.count(css("#findings-1 h4")) > 0 and tab.bounding_box(css(".lane-air")) == lane
}
