// Where a new keyframe lands, in time and in the list.
import test_tabs { BrowserTab, css, open_tab }
import ./actions { enter, load }

with test_tabs

fn add_at(tab: BrowserTab, second: Int, button: Str) {
  tab.type("Playhead", "{second}")
  tab.click(button)
}

test "a keyframe that's added just after another isn't undone by it" {
  tab = open_tab("/")
  load(tab, "By the clock")
  add_at(tab, 453, "Add heat")
  enter(tab, "Level", "10")
  expect tab.is_visible("Step 6: Heat to 10% at 7:33")
  expect tab.has_text(css(".results tr:has(.batch-1)"), "203.2 °C")
  expect tab.texts(css("#findings-1 h4")) == ["Stalls from 8:26 to 9:15"]

  for _ in 0..2 { tab.click("Undo") }
  add_at(tab, 450, "Add air")
  expect tab.is_visible("Step 6: Air to 60% at 7:30")
}

test "a keyframe that's added just after another doesn't override it" {
  tab = open_tab("/")
  add_at(tab, 378, "Add heat")
  expect tab.is_visible("Step 5: Heat to 74% at 6:18")
  expect tab.count(css(".finding-wasted")) == 0 and tab.is_visible(css("#findings-1 .clear"))

  tab.click("Undo")
  add_at(tab, 420, "Add air")
  expect tab.is_visible("Step 5: Air to 60% at 188 °C")
}

test "the keys and a double click keep a new keyframe after its neighbor too" {
  tab = open_tab("/")
  tab.resize(1500, 1000)
  tab.type("Playhead", "378")
  tab.press_in("Back to the start", "a")
  expect tab.is_visible("Step 5: Air to 60% at 6:18")
  tab.click("Undo")

  // The middle of the lane is 7:00, a little after La Loma reaches a whole degree.
  tab.click("Step 3: Air to 60% at 5:30")
  enter(tab, "Time", "7:00")
  tab.double_click(css(".lane-heat"))
  expect tab.texts(css(".step.open small")) == ["at 7:00"]
}

test "a new keyframe is listed above one that waits" {
  tab = open_tab("/")
  load(tab, "Too gentle")
  tab.click("Río Claro")
  add_at(tab, 600, "Add air")
  expect tab.is_visible("Step 4: Air to 55% at 172 °C")
  expect tab.is_visible("Step 5: Air to 80% at first crack")
  expect tab.count(css(".finding-out_of_order")) == 0
}
