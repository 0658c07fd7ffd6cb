// Where a keyframe is listed in the recipe, once it's added, moved or sorted.
import test_tabs { css, open_tab }
import ./actions { add_at, enter, lift_first_step, load, open_wide, step_cues, step_times }

with test_tabs

test "a new keyframe is listed above one that waits" {
  tab = open_tab("/")
  load(tab, "Too gentle")
  tab.click("Río Claro")
  add_at(tab, 600, "Add air")
  expect tab.is_visible("Step 4: Air to 55% at 172 °C")
  expect tab.is_visible("Step 5: Air to 80% at first crack")
  expect tab.count(css(".finding-out_of_order")) == 0
}

test "a drag past other keyframes moves the step down the list, as one change" {
  tab = open_wide()
  lift_first_step(tab, 420, 70)
  expect tab.is_visible("Step 1: Air to 70% at 7:00")
  tab.pointer_up()
  expect tab.is_visible("Step 4: Air to 70% at 7:00") and tab.count(css("#findings-1 h4")) == 0
  tab.click("Undo")
  expect tab.is_visible("Step 1: Air to 45% at 2:00") and tab.is_disabled("Undo")
}

test "a keyframe that's dragged past others is listed above one that waits" {
  tab = open_wide()
  load(tab, "Too gentle")
  tab.click("Río Claro")
  expect tab.attribute("Playhead", "max") == "1320"
  lane = tab.bounding_box(css(".lane-air"))
  tab.hover("Move step 1")
  tab.pointer_down()
  tab.point_at(css(".lane-air"), lane.width * 600.0 / 1320.0, lane.height * 0.45)
  tab.pointer_up()
  expect tab.is_visible("Step 3: Air to 55% at 177 °C")
  expect tab.is_visible("Step 4: Air to 80% at first crack")
  expect tab.count(css(".finding-out_of_order")) == 0
}

test "a nudge that passes nothing leaves a keyframe below one that waits" {
  tab = open_tab("/")
  tab.click("Step 3: Air to 60% at 5:30")
  enter(tab, "Time", "11:00")
  tab.press_in("Move step 4", "right")
  expect tab.is_visible("Step 4: Heat to 55% at 181 °C")
  expect tab.is_visible("Step 3: Air to 60% at 11:00")
}

test "reordering the list changes which batches are out of order" {
  tab = open_tab("/")
  tab.press_in(css(".steps li:nth-child(3) button:not(.summary)"), "space")
  tab.press("down")
  tab.press("space")
  expect tab.is_visible("Step 4: Air to 60% at 5:30")
  expect [0, 1, 2].map(id => tab.count(css("#findings-{id} .finding-out_of_order"))) == [0, 1, 1]
}

test "the steps can be listed as they fire in the followed batch" {
  tab = open_tab("/")
  expect not tab.is_visible("List the steps as they fire")
  tab.click("Alto Sol")
  tab.click("List the steps as they fire")
  expect tab.texts(step_times) == ["0:00", "2:00", "3:29", "5:11", "5:30", "6:17", "6:47", "7:57"]
}

test "a new keyframe, among others that are out of order, goes above the first that fires after it" {
  tab = open_tab("/")
  tab.click("Alto Sol")
  expect tab.texts(step_times)[3..5] == ["5:30", "5:11"]
  add_at(tab, 320, "Add heat")
  expect tab.is_visible("Step 3: Heat to 71% at 182 °C")
  expect tab.is_visible("Step 4: Air to 60% at 5:30")
  expect tab.is_visible("Step 5: Heat to 55% at 180 °C")
}

test "a step that's tied to something else stays where it's listed, until the steps are sorted" {
  tab = open_tab("/")
  tab.click("Step 1: Air to 45% at 2:00")
  tab.click("First crack")
  expect tab.is_visible("Step 1: Air to 45% at first crack")
  expect tab.texts(css("#findings-1 h4")) == [2, 3, 4].map(step => "Step {step} fires out of order")

  tab.click("List the steps as they fire")
  expect tab.is_visible("Step 4: Air to 45% at first crack")
  expect tab.is_visible("Step 5: Heat to 35% at first crack")
  expect tab.texts(step_times)[4..6] == ["7:40", "7:40"]
  expect tab.is_visible(css("#findings-1 .clear"))
}

test "sorting lists a keyframe that waits last of all, above the drop" {
  tab = open_tab("/")
  tab.click("Step 1: Air to 45% at 2:00")
  enter(tab, "Time", "11:00")
  tab.click("Alto Sol")
  tab.click("List the steps as they fire")
  expect tab.texts(step_cues) == [
    "at 150 °C",
    "at 180 °C",
    "at 5:30",
    "at first crack",
    "at first crack + 0:30",
    "at 11:00",
    "at first crack + 1:40",
  ]
}
