import json
import test_tabs { BrowserTab, css, open_tab }
import ../rules/batch { Batch }
import ../rules/examples { first_plan }
import ../rules/plan { Plan }
import ../rules/recipe { Keyframe, Recipe }
import ./actions { load, open_file, remove_batch }

with test_tabs

test "batches that follow the beans differ in roast time, and those on the clock in color" {
  tab = open_tab("/")
  load(tab, "By the beans")
  expect tab.count(css(".finding.clear")) == 3
  expect tab.texts(css(".results .verdict")) == ["The batches differ, with roast times 3:42 apart."]

  load(tab, "By the clock")
  expect tab.texts(css(".results td:last-child")) == ["Dark 91", "Light 73", "Cinnamon 55"]
  expect tab.texts(css(".results .verdict"))
    == ["The batches differ, with final colors 36 points apart."]
}

test "a roast that never cracks is cut off, and its waiting steps are named" {
  tab = open_tab("/")
  load(tab, "Too gentle")
  tab.type("Playhead", "1200")
  expect tab.texts(css(".batch-2 .stage")) == ["Cut off · 20:00"]
  expect tab.texts(css("#findings-2 li"))
    == ["Step 4: Air to 80% at first crack", "Step 5: Drop at first crack + 1:30"]
  expect tab.texts(css(".results tbody tr"))[2]
    .starts_with("Río Claro 5:48 29% 14:12 71% 0:00 0% 20:00")
}

test "a new recipe has no keyframes, and Undo brings the last one back" {
  tab = open_tab("/")
  load(tab, "New recipe")
  expect tab.is_visible("There are no keyframes yet, so the heat and air never change.")
  tab.click("Undo")
  expect tab.count(css(".lane .handle")) == 6
}

test "loading a recipe keeps the batches" {
  tab = open_tab("/")
  remove_batch(tab, "Alto Sol")
  load(tab, "Too gentle")
  expect tab.texts(css(".follow")) == ["La Loma", "Río Claro"]
}

test "a downloaded plan opens in another browser" {
  tab = open_tab("/")
  load(tab, "Too gentle")
  tab.click("Add a batch")
  tab.press("escape")
  tab.click("Download")
  file = tab.downloads()[0]
  expect file.name == "Too gentle.roast.json"

  other = open_tab("/", browser: "other")
  open_file(other, file.name, file.body)
  expect other.texts(css(".results tbody tr")) == tab.texts(css(".results tbody tr"))
}

// Returns the text of the first plan with this many keyframes, even if a plan can't have so many.
fn with_keyframes(count: Int) -> Text {
  keyframes = List.filled_by(count, id => Keyframe { id, cue: :time(id), control: :air, level: id })
  recipe = Recipe { ..first_plan.recipe, keyframes }
  json.encode(first_plan).replace(json.encode(first_plan.recipe), json.encode(recipe))
}

test "a recipe can have fifty keyframes, and no more" {
  tab = open_tab("/")
  open_file(tab, "nearly full.json", with_keyframes(49))
  tab.press("h")
  expect tab.count(css(".lane-heat .handle")) == 1 and tab.count(css(".lane .handle")) == 50
  tab.press("h")
  expect tab.is_visible("A recipe can have up to 50 keyframes.")
  expect tab.count(css(".lane .handle")) == 50

  tab.click("Download")
  other = open_tab("/", browser: "other")
  open_file(other, "full.json", tab.downloads()[0].body)
  expect other.count(css(".lane .handle")) == 50
  other.press_in("Move step 1", "delete")
  expect other.count(css(".lane .handle")) == 49
}

test "odd names and ids survive a file" {
  name = `<b>"a/b\c" 🫘`
  text = json.encode(Plan {
    recipe: Recipe { ..first_plan.recipe, name },
    batches: [Batch { ..first_plan.batches[0], name }],
  })

  // The first two are one number to a double.
  for (a, b) in [("9007199254740992", "9007199254740993"), ("72057594037927935", "4294967296")] {
    tab = open_tab("/", browser: a)
    open_file(
      tab,
      "odd.json",
      text.replace(`"id":4,`, "\"id\":{a},").replace(`"id":5,`, "\"id\":{b},"),
    )
    tab.reload()
    expect tab.value("Recipe name") == name and tab.texts(css(".follow")) == [name]
    tab.press_in("Move step 6", "delete")
    expect tab.count(css(".lane .handle")) == 5
      and tab.is_visible("Step 5: Heat to 35% at first crack")
    tab.click("Download")
    expect json.decode<Plan>(tab.downloads()[0].body.utf8_lossy()).recipe.name == name
  }
}

test "a file that breaks a rule is refused, and changes nothing" {
  good = json.encode(first_plan)
  tab = open_tab("/")
  for i, text in [
    "hello",
    good.replace("420", "9000"),
    good.replace(`"id":5`, `"id":4`),
    good.replace(`"id":2,"name"`, `"id":1,"name"`),
    good.replace(`"id":2,"name"`, `"id":6,"name"`),
    good.replace("420", "601"),
    good.replace("220", "99"),
    good.replace("125", "151"),
    good.replace("95", "69"),
    good.replace("330", "1201"),
    good.replace("180", "251"),
    good.cut_text(`"batches"`).0 + `"batches":[]}`,
    with_keyframes(51),
  ] {
    open_file(tab, "{i}.json", text)
    expect tab.is_visible("{i}.json isn't a roast that this page can read.")
  }

  expect tab.is_disabled("Undo")
}
