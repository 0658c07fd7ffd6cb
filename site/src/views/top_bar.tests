import json
import test_tabs { BrowserTab, css, open_tab }
import ../rules/examples { first_plan }

with test_tabs

fn load(tab: BrowserTab, recipe: Str) {
  tab.click("Recipes")
  tab.click(recipe)
}

fn open_file(tab: BrowserTab, name: Str, contents: [u8]) {
  tab.add_file(name, "application/json", contents)
  tab.type(css("input[type=file]"), name)
}

test "a recipe that follows the beans gives matching batches, and one by the clock doesn't" {
  tab = open_tab("/")
  load(tab, "By the beans")
  expect tab.count(css(".finding.clear")) == 3
  load(tab, "By the clock")
  expect tab.texts(css(".results td:last-child")) == ["Dark 91", "Light 73", "Cinnamon 55"]
  expect tab.texts(css(".results .verdict"))
    == ["The batches differ, with final colors 36 points apart."]
}

test "a roast that never cracks is cut off, and its waiting steps are named" {
  tab = open_tab("/")
  load(tab, "Too gentle")
  tab.type("Playhead", "1200")
  expect tab.texts(css(".batch-2 .stage")) == ["Cut off · 20:00"]
  expect tab.texts(css("#findings-2 li"))
    == ["Step 4: Air to 80% at first crack", "Step 5: Drop at first crack + 1:30"]
  expect tab.texts(css(".results tbody tr"))[2]
    .starts_with("Río Claro 5:48 29% 14:12 71% 0:00 0% 20:00")
}

test "a new recipe has no keyframes, and Undo brings the last one back" {
  tab = open_tab("/")
  load(tab, "New recipe")
  expect tab.is_visible("There are no keyframes yet, so the heat and air never change.")
  tab.click("Undo")
  expect tab.count(css(".lane .handle")) == 6
}

test "a downloaded plan opens in another browser" {
  tab = open_tab("/")
  load(tab, "Too gentle")
  tab.click("Add a batch")
  tab.press("escape")
  tab.click("Download")
  file = tab.downloads()[0]
  expect file.name == "Too gentle.roast.json"

  other = open_tab("/", browser: "other")
  open_file(other, file.name, file.body)
  expect other.texts(css(".results tbody tr")) == tab.texts(css(".results tbody tr"))
}

test "a file that breaks a rule is refused, and changes nothing" {
  good = json.encode(first_plan)
  tab = open_tab("/")
  for i, text in [
    "hello",
    good.replace("420", "9000"),
    good.replace(`"id":5`, `"id":4`),
    good.replace(`"id":2,"name"`, `"id":1,"name"`),
  ] {
    open_file(tab, "{i}.json", text)
    expect tab.is_visible("{i}.json isn't a roast that this page can read.")
  }

  expect tab.is_disabled("Undo")
}
