// What "Tie all to the beans" ties, and what it says of the rest.
import json
import test_tabs { BrowserTab, css, open_blank_tab }
import ../rules/examples { first_plan, recipes }
import ../rules/plan { Plan }
import ../rules/recipe { Control, Keyframe, Recipe }

with test_tabs

const cues = css(".step:has(.summary[aria-label^=Step]) small")

fn open_with(recipe: Recipe) -> BrowserTab {
  tab = open_blank_tab()
  tab.store(:local, "plan", json.encode(Plan { ..first_plan, recipe }))
  tab.visit("/")
  tab
}

// "New recipe", with keyframes that follow the clock.
fn new_recipe(changes: [(Int, Control, Int)]) -> Recipe {
  var recipe = recipes[4]
  for id, (second, control, level) in changes {
    recipe.keyframes.push(Keyframe { id, cue: :time(second), control, level, glide: 20 })
  }

  recipe
}

fn roast_time(tab: BrowserTab) -> Text {
  tab.texts(css(".results tr:has(.batch-1) :is(th, td)"))[4]
}

test "a step stays on the clock if tying it would override another" {
  tab = open_with(new_recipe([(445, :heat, 75), (450, :heat, 65)]))
  for _ in 0..2 {
    tab.click("Tie all to the beans")
    expect tab.texts(cues) == ["at 176 °C", "at 7:30", "at first crack + 1:30"]
    expect tab.is_visible("1 step stays on the clock, to keep La Loma's timing.")
    expect tab.is_visible(css("#findings-1 .clear")) and roast_time(tab) == "11:01"
  }

  tab.click("Undo")
  expect tab.is_disabled("Undo")
}

test "a step stays on the clock if tying it would stall the beans" {
  tab = open_with(new_recipe([(190, :heat, 85), (285, :heat, 35), (500, :heat, 60)]))
  tab.click("Tie all to the beans")
  expect tab.texts(cues) == ["at 124 °C", "at 148 °C", "at 8:20", "at first crack + 1:30"]
  expect tab.is_visible("1 step stays on the clock, to keep La Loma's timing.")
  expect tab.is_visible(css("#findings-1 .clear")) and roast_time(tab) == "14:41"
}
