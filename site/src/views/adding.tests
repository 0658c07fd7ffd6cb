// Which cue and which level a new keyframe gets.
import test_tabs { BrowserTab, css, open_tab }
import ./actions { add_at, enter, has_style, load, open_wide, trim }

with test_tabs

test "a keyframe that's added just after another isn't undone by it" {
  tab = open_tab("/")
  load(tab, "By the clock")
  add_at(tab, 453, "Add heat")
  enter(tab, "Level", "10")
  expect tab.is_visible("Step 6: Heat to 10% at 7:33")
  expect tab.has_text(css(".results tr:has(.batch-1)"), "203.2 °C")
  expect tab.texts(css("#findings-1 h4")) == ["Stalls from 8:26 to 9:15"]

  for _ in 0..2 { tab.click("Undo") }
  add_at(tab, 450, "Add air")
  expect tab.is_visible("Step 6: Air to 60% at 7:30")
}

test "a keyframe that's added just after another doesn't override it" {
  tab = open_tab("/")
  add_at(tab, 378, "Add heat")
  expect tab.is_visible("Step 5: Heat to 74% at 6:18")
  expect tab.count(css(".finding-wasted")) == 0 and tab.is_visible(css("#findings-1 .clear"))

  tab.click("Undo")
  add_at(tab, 420, "Add air")
  expect tab.is_visible("Step 5: Air to 60% at 188 °C")
}

test "the keys and a double click keep a new keyframe after its neighbor too" {
  tab = open_wide()
  tab.type("Playhead", "378")
  tab.press_in("Back to the start", "a")
  expect tab.is_visible("Step 5: Air to 60% at 6:18")
  tab.click("Undo")

  // The middle of the lane is 7:00, a little after La Loma reaches a whole degree.
  tab.click("Step 3: Air to 60% at 5:30")
  enter(tab, "Time", "7:00")
  tab.double_click(css(".lane-heat"))
  expect tab.texts(css(".step.open small")) == ["at 7:00"]
}

// A click lands on a whole pixel, which may be a little above a lane's middle.
fn level_at_middle(tab: BrowserTab, lane: Str) -> Int {
  box = tab.bounding_box(css(lane))
  down = (box.y + box.height / 2.0).floor() - box.y
  (100.0 - 100.0 * down / box.height).round().to_int_clamped(50, 51)
}

test "a double click adds a keyframe in a lane, but not on another keyframe" {
  tab = open_wide()
  tab.double_click("Move step 2")
  expect tab.count(css(".lane .handle")) == 6

  // The middle of the lane is 7:00, when La Loma is at 188.2 °C.
  level = level_at_middle(tab, ".lane-air")
  tab.double_click(css(".lane-air"))
  expect tab.is_visible("Step 5: Air to {level}% at 188 °C")
}

test "a keyframe that's added to a trimmed batch's lane isn't trimmed twice" {
  tab = open_wide()
  trim(tab, "La Loma", 0, -10)
  tab.type("Playhead", "300")
  before = tab.texts(css(".results tbody tr"))[1]
  tab.click("Add heat")
  expect tab.value("Level") == "75" and tab.texts(css(".results tbody tr"))[1] == before

  clicked = level_at_middle(tab, ".lane-heat")
  tab.double_click(css(".lane-heat"))
  expect tab.value("Level") == "{clicked + 10}"
  expect has_style(tab, css(".handle[aria-pressed=true]"), "bottom: {clicked}%")
}
