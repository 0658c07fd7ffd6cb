import json
import random
import test_tabs { BrowserTab, css, open_tab, role, wait }
import ../rules/batch { Batch }
import ../rules/examples { first_plan, recipes }
import ../rules/plan { Plan }
import ../rules/recipe { Keyframe, Recipe }
import ../rules/trims { Trims }
import ./actions { bring_back, enter, load, open_file, shown_trims, trim }

with test_tabs

// The names that the Recipes menu lists under "Earlier".
fn listed(tab: BrowserTab) -> List<Text> {
  tab.click("Recipes")
  names = tab.texts(css("[aria-label=Earlier] .kept-name"))
  tab.press("escape")
  names
}

fn lot(number: Int) -> Text {
  json.encode(Plan { ..first_plan, recipe: Recipe { ..first_plan.recipe, name: "Lot {number}" } })
}

fn lots(numbers: [Int]) -> List<Text> { numbers.map(number => "Lot {number}") }

test "a recipe that an example replaces can be brought back after a reload" {
  tab = open_tab("/")
  enter(tab, "Recipe name", "Harvest 27")
  tab.click("Edit Alto Sol")
  enter(tab, "Weight", "250")
  tab.press("escape")
  load(tab, "Too gentle")
  load(tab, "By the clock")
  tab.reload()
  expect listed(tab) == ["Harvest 27"]

  bring_back(tab, "Harvest 27")
  expect tab.value("Recipe name") == "Harvest 27"
  expect tab.texts(css(".batch-0 .sample")) == ["250 g · 9.5% water"]
  expect listed(tab) == ["By the clock", "Harvest 27"]

  tab.click("Undo")
  expect tab.value("Recipe name") == "By the clock" and tab.is_disabled("Undo")
  expect listed(tab) == ["By the clock", "Harvest 27"]
}

test "an example clears the trims, even of its own recipe, and the plan that had them is kept" {
  tab = open_tab("/")
  trim(tab, "Alto Sol", -20, 0)
  load(tab, each("By the clock", "House sample roast"))
  expect shown_trims(tab) == ["", "", ""] and listed(tab) == ["House sample roast"]

  tab.click("Undo")
  expect shown_trims(tab) == ["Drum −20 °C", "", ""]
  tab.click("Redo")
  tab.reload()
  bring_back(tab, "House sample roast")
  expect shown_trims(tab) == ["Drum −20 °C", "", ""]
}

test "the ten newest plans that files replaced are kept, each once" {
  tab = open_tab("/")
  for number in 1..=12 { open_file(tab, "{number}.json", lot(number)) }
  tab.reload()
  expect listed(tab) == lots([11, 10, 9, 8, 7, 6, 5, 4, 3, 2])

  open_file(tab, "again.json", lot(12))
  open_file(tab, "refused.json", "hello")
  expect listed(tab) == lots([11, 10, 9, 8, 7, 6, 5, 4, 3, 2]) and tab.is_disabled("Undo")

  bring_back(tab, "Lot 5")
  bring_back(tab, "Lot 12")
  expect listed(tab) == lots([5, 12, 11, 10, 9, 8, 7, 6, 4, 3])
}

test "a plan is listed with when it was last replaced" {
  tab = open_tab("/")
  expect listed(tab) == []
  for number in [1, 2, 1, 3] {
    wait(10m)
    open_file(tab, "{number}.json", lot(number))
  }

  tab.reload()
  tab.click("Recipes")
  expect tab.texts(css("[aria-label=Earlier] button")) == [
    "Lot 1 Mar 1, 2027, 9:40 AM",
    "Lot 2 Mar 1, 2027, 9:30 AM",
    "House sample roast Mar 1, 2027, 9:10 AM",
  ]
}

test "choosing the last of ten plans pushes that one off the list, and no other" {
  tab = open_tab("/")
  for number in 1..=11 { open_file(tab, "{number}.json", lot(number)) }
  bring_back(tab, "Lot 1")
  expect tab.value("Recipe name") == "Lot 1"
  expect listed(tab) == lots([11, 10, 9, 8, 7, 6, 5, 4, 3, 2])
}

fn fullest(number: Int) -> Plan {
  name = "{number.zero_pad(2)}{"W".repeat(38)}"
  keyframes = List.filled_by(50, id => Keyframe { id, cue: :time(1200), control: :air, level: id })
  Plan {
    recipe: Recipe { ..first_plan.recipe, name, keyframes, drop: :time(1200) },
    batches: List.filled_by(6, id => Batch { id, name, grams: 600, moisture: 150 }),
  }
}

test "ten of the fullest plans are kept whole, and their menu fits a phone" {
  set_time_limit(5m)
  tab = open_tab("/")
  for number in 1..=11 {
    open_file(tab, "{number}.json", json.encode(fullest(number)))
  }

  tab.reload()
  tab.resize(320, 600)
  tab.click("Recipes")
  menu = tab.bounding_box(role(:menu))
  expect menu.x + menu.width <= 320.0 and menu.y + menu.height <= 600.0
  expect not tab.overflows_horizontally(role(:menu))

  tab.click(css(".kept-name", text: fullest(1).recipe.name))
  expect saved_plan(tab) == fullest(1)
}

// Each of these replaces the plan in its own way.
fn replace_by(tab: BrowserTab, deed: Deed) {
  match deed {
    :example => load(tab, "Too gentle")
    :file => open_file(tab, "9.json", lot(9))
    else => bring_back(tab, "House sample roast")
  }
}

test "work that another tab saved is kept, even if this one never heard of it" {
  tab = open_tab("/")
  open_file(tab, "1.json", lot(1))
  tab.store(:local, "plan", lot(2), is_heard: false)
  replace_by(tab, each([Deed.example, :file, :kept]))
  expect listed(tab) == ["Lot 2", "House sample roast"]
}

test "a plan that there's no room to keep isn't replaced" {
  tab = open_tab("/")
  open_file(tab, "1.json", lot(1))
  tab.set_storage_full(true)
  replace_by(tab, each([Deed.example, :file, :kept]))
  expect tab.value("Recipe name") == "Lot 1"
  expect tab.is_visible("There's no room in this browser to keep “Lot 1”, so it wasn't replaced.")

  tab.set_storage_full(false)
  load(tab, "By the clock")
  tab.reload()
  expect listed(tab) == ["Lot 1", "House sample roast"]
}

test "a browser that saves nothing still loads recipes, and lists them until a reload" {
  tab = open_tab("/")
  tab.set_storage_full(true)
  enter(tab, "Recipe name", "Mine")
  load(tab, "Too gentle")
  open_file(tab, "1.json", lot(1))
  expect tab.value("Recipe name") == "Lot 1" and listed(tab) == ["Too gentle", "Mine"]
}

fn saved_plan(tab: BrowserTab) -> Plan {
  json.decode<Plan>(tab.stored(:local, "plan") else return first_plan)
}

type Deed = example | file | kept | rename | trim | add_batch | undo | redo | reload

const deeds: List<Deed> = Deed.all + [:example, :file, :file, :file, :file, :kept]

// Does something in the tab. If that loads or opens a plan, this returns the one that it should.
fn perform(tab: BrowserTab, deed: Deed, pick: Int, kept: [Plan]) -> Plan? {
  match deed {
    :example => {
      recipe = recipes[pick % recipes.size]
      batches = saved_plan(tab).batches.map(batch => Batch { ..batch, trims: Trims {} })
      load(tab, recipe.name)
      return Plan { recipe, batches }
    }
    :file => {
      open_file(tab, "{pick}.json", lot(pick))
      return json.decode<Plan>(lot(pick))
    }
    :kept => if not kept.is_empty() {
      tab.click("Recipes")
      tab.click(css("[aria-label=Earlier] button:nth-of-type({pick % kept.size + 1})"))
      return kept[pick % kept.size]
    }
    :rename => enter(tab, "Recipe name", "Mine {pick % 3}")
    :trim => trim(tab, "La Loma", 0, 1 + pick % 2)
    :add_batch => if tab.is_visible("Add a batch") {
      tab.click("Add a batch")
      tab.press("escape")
    }
    :undo => if tab.is_enabled("Undo") { tab.click("Undo") }
    :redo => if tab.is_enabled("Redo") { tab.click("Redo") }
    :reload => tab.reload()
  }

  none
}

test "whatever two tabs load, open, edit or undo, both list the plans that were replaced" {
  set_time_limit(5m)
  var chance = random.new(u64(each(0..4))), kept = List<Plan>()
  tabs = [open_tab("/"), open_tab("/")]
  for _ in 0..30 {
    (tab, deed) = (tabs[if chance.below(4) == 0 { 1 } else { 0 }], deeds[chance.below(deeds.size)])
    before = saved_plan(tab)
    if perform(tab, deed, chance.below(15), kept) is some(after) {
      expect saved_plan(tab) == after
      is_example = recipes.has(before.recipe) and before.batches.all(it => it.trims == Trims {})
      if after != before and not (deed == :example and is_example) {
        kept = [before] + kept.filter(plan => plan != before)
        kept.truncate(10)
      }
    }

    for either in tabs {
      expect listed(either) == kept.map(plan => Text(plan.recipe.name))
    }
  }
}
