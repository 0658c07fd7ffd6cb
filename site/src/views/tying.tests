// What the two "Tie all" buttons tie, and what the page says of the rest.
import random
import test_tabs { BrowserTab, css, open_tab }
import ../rules/examples { blank, by_the_clock, first_plan }
import ../rules/plan { Plan }
import ../rules/recipe { Control, Keyframe, Recipe }
import ../rules/samples { draw_mixed_roast, light, recipe_of }
import ./actions { fit_to, open_with, roast_time, step_cues, step_times }

with test_tabs

fn open_with_recipe(recipe: Recipe) -> BrowserTab { open_with(Plan { ..first_plan, recipe }) }

// "New recipe", with keyframes that follow the clock.
fn new_recipe(changes: [(Int, Control, Int)]) -> Recipe {
  var recipe = blank
  for id, (second, control, level) in changes {
    recipe.keyframes.push(Keyframe { id, cue: :time(second), control, level, glide: 20 })
  }

  recipe
}

fn messages(tab: BrowserTab) -> List<Text> {
  tab.texts(css(".toast")).map(text => text.replace(" ×", ""))
}

test "tying all to the clock keeps the followed batch, and spoils the others" {
  tab = open_tab("/")
  tab.click("Tie all to the clock")
  expect tab.texts(step_times) == ["0:00", "2:00", "4:02", "5:30", "6:14", "7:56", "8:26", "9:36"]
  expect tab.texts(css("#findings-2 h4"))
    == ["Never reaches first crack", "Stalls from 8:40 to 9:36"]
  expect tab.is_disabled("Tie all to the clock")

  tab.click("Tie all to the beans")
  expect tab.is_visible("Step 7: Drop at first crack + 1:40")
  expect tab.count(css(".finding-unreached, .finding-out_of_order")) == 0
  expect tab.is_disabled("Tie all to the beans") and not tab.has_text(css("body"), "on the clock")
}

test "tying a trimmed batch to the clock, or nudging its handle, writes no trim into the recipe" {
  tab = open_tab("/")
  fit_to(tab, "La Loma")
  tab.click("Río Claro")
  before = tab.texts(css(".results tbody tr"))[2]
  tab.click("Tie all to the clock")
  expect tab.texts(css(".results tbody tr"))[2] == before
  expect tab.is_visible("Step 2: Heat to 75% at 4:04")
  expect tab.texts(css(".results tr:has(.batch-1) td:is(:nth-child(4), :nth-child(5))"))
    == ["1:45 18%", "9:39"]

  tab.press_in("Move step 2", "up")
  expect tab.is_visible("Step 2: Heat to 76% at 4:04")
  tab.click("Roast sheets")
  expect tab.texts(css("#sheet-2 tbody tr"))[1].starts_with("2 4:04 Heat to 91% 0:30 4:04 ")
}

test "a step that can't be tied to the beans stays on the clock, and the page says so" {
  marginal = recipe_of([(:time(330), :heat, 20)], :time(540))
  tab = open_with(Plan { recipe: marginal, batches: [light] })
  tab.click("Tie all to the beans")
  expect tab.is_visible("1 step stays on the clock, to keep Light's timing.")
  expect tab.is_visible("Step 1: Heat to 20% at 5:30")
  expect tab.is_visible("Step 2: Drop at first crack + 0:17")
}

test "a step stays on the clock if tying it would override another" {
  tab = open_with_recipe(new_recipe([(445, :heat, 75), (450, :heat, 65)]))
  for _ in 0..2 {
    tab.click("Tie all to the beans")
    expect tab.texts(step_cues) == ["at 176 °C", "at 7:30", "at first crack + 1:30"]
    expect tab.is_visible("1 step stays on the clock, to keep La Loma's timing.")
    expect tab.is_visible(css("#findings-1 .clear")) and roast_time(tab) == "11:01"
  }

  tab.click("Undo")
  expect tab.is_disabled("Undo")
}

test "a step stays on the clock if tying it would stall the beans" {
  tab = open_with_recipe(new_recipe([(190, :heat, 85), (285, :heat, 35), (500, :heat, 60)]))
  tab.click("Tie all to the beans")
  expect tab.texts(step_cues) == ["at 124 °C", "at 148 °C", "at 8:20", "at first crack + 1:30"]
  expect tab.is_visible("1 step stays on the clock, to keep La Loma's timing.")
  expect tab.is_visible(css("#findings-1 .clear")) and roast_time(tab) == "14:41"
}

test "a step that has no milestone of the beans' is counted among those that stay" {
  tab = open_with_recipe(new_recipe([
    (0, :air, 40), (215, :heat, 70), (400, :heat, 55), (495, :heat, 35),
  ]))
  tab.click("Tie all to the beans")
  expect tab.texts(step_cues)
    == ["at 0:00", "at 131 °C", "at 166 °C", "at 8:15", "at first crack + 1:30"]
  expect messages(tab) == ["2 steps stay on the clock, to keep La Loma's timing."]
}

test "the steps that stay while the beans cool are counted, with the drop" {
  var recipe = by_the_clock
  recipe.keyframes[1].level = 10
  tab = open_with_recipe(recipe)
  tab.click("Tie all to the beans")
  expect tab.texts(step_cues)[3..] == ["at 6:30", "at 7:30", "at 8:00", "at 9:15"]
  expect messages(tab) == ["4 steps stay on the clock, to keep La Loma's timing."]
}

test "there's no message when every step is tied" {
  tab = open_with_recipe(by_the_clock)
  tab.click("Tie all to the beans")
  expect tab.texts(step_cues).count(cue => cue.contains("°C") or cue.contains("crack")) == 7
  expect messages(tab) == []
}

test "the message counts the rows that are on the clock, for any recipe" (seed: u64) {
  var chance = random.new(seed)
  tab = open_with_recipe(draw_mixed_roast(edit chance).recipe)
  if tab.is_disabled("Tie all to the beans") { return }
  tab.click("Tie all to the beans")

  expected: List<Text> = match tab.texts(step_cues)
      .count(cue => cue[3].is_digit() and cue.has(':')) {
    0 => []
    1 => ["1 step stays on the clock, to keep La Loma's timing."]
    left => ["{left} steps stay on the clock, to keep La Loma's timing."]
  }

  expect messages(tab) == expected
}
