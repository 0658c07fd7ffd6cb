import json
import test_tabs { BrowserTab, css, open_tab }
import ../rules/examples { first_plan }
import ../rules/plan { Plan }
import ../rules/recipe { Recipe }
import ./actions { enter, load, open_file }

with test_tabs

// The names that the Recipes menu lists under "Earlier".
fn listed(tab: BrowserTab) -> List<Text> {
  tab.click("Recipes")
  names = tab.texts(css("[aria-label=Earlier] .kept-name"))
  tab.press("escape")
  names
}

fn choose(tab: BrowserTab, name: Str) {
  tab.click("Recipes")
  tab.click(css("[aria-label=Earlier] .kept-name", text: name))
}

fn lot(number: Int) -> Text {
  json.encode(Plan { ..first_plan, recipe: Recipe { ..first_plan.recipe, name: "Lot {number}" } })
}

fn lots(numbers: [Int]) -> List<Text> { numbers.map(number => "Lot {number}") }

test "a recipe that an example replaces can be brought back after a reload" {
  tab = open_tab("/")
  enter(tab, "Recipe name", "Harvest 27")
  tab.click("Edit Alto Sol")
  enter(tab, "Weight", "250")
  tab.press("escape")
  load(tab, "Too gentle")
  load(tab, "By the clock")
  tab.reload()
  expect listed(tab) == ["Harvest 27"]

  choose(tab, "Harvest 27")
  expect tab.value("Recipe name") == "Harvest 27"
  expect tab.texts(css(".batch-0 .sample")) == ["250 g · 9.5% water"]
  expect listed(tab) == ["By the clock", "Harvest 27"]

  tab.click("Undo")
  expect tab.value("Recipe name") == "By the clock" and tab.is_disabled("Undo")
  expect listed(tab) == ["By the clock", "Harvest 27"]
}

test "the ten newest plans that files replaced are kept, each once" {
  tab = open_tab("/")
  for number in 1..=12 { open_file(tab, "{number}.json", lot(number)) }
  tab.reload()
  expect listed(tab) == lots([11, 10, 9, 8, 7, 6, 5, 4, 3, 2])

  open_file(tab, "again.json", lot(12))
  open_file(tab, "refused.json", "hello")
  expect listed(tab) == lots([11, 10, 9, 8, 7, 6, 5, 4, 3, 2]) and tab.is_disabled("Undo")

  choose(tab, "Lot 5")
  choose(tab, "Lot 12")
  expect listed(tab) == lots([5, 12, 11, 10, 9, 8, 7, 6, 4, 3])
}
