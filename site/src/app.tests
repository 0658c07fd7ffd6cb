import json
import test_tabs { css, open_tab, role }
import ./rules/examples { by_the_clock, first_plan }
import ./rules/recipe { Recipe }
import ./views/actions { enter, fit_to, load, open_file, open_with, shown_trims }

with test_tabs

test "the example in README.md runs as it's shown" {
  tab = open_tab("/")
  verdict = css(".results .verdict")
  expect tab.texts(verdict) == ["The batches differ, with roast times 4:47 apart."]
  expect tab.texts(css("#findings-0 h4")) == ["Step 4 fires out of order"]
  expect tab.texts(css("#findings-2 h4")) == ["Stalls from 11:52 to 12:44"]

  tab.click("Step 3: Air to 60% at 5:30")
  tab.click("Temperature")
  expect tab.is_visible("Step 3: Air to 60% at 171 °C")
    and tab.is_visible(css("#findings-0 .clear"))

  fit_to(tab, "La Loma")
  expect shown_trims(tab) == ["Drum −20 °C, Heat −5 pts", "", "Drum +20 °C, Heat +14 pts"]
  expect tab.texts(verdict) == ["The batches match, with final colors 2 points apart."]

  tab.click("Roast sheets")
  drop_time = css("#sheet-2 tbody tr:last-child > :nth-child(5)")
  expect tab.texts(css("#sheet-2 .setup dd")).last() == "230 °C drum, 100% heat, 30% air"
  expect tab.texts(drop_time) == ["9:42"]
  tab.click("Round times to 5 seconds")
  expect tab.texts(drop_time) == ["9:45"] and tab.is_enabled("Print")
}

test "the keys move the playhead, add a keyframe and undo it" {
  tab = open_tab("/")
  for key in [".", ".", ","] { tab.press(key) }
  expect tab.texts(css(".now")) == ["6:30"]
  tab.press("a")
  expect tab.count(css(".lane-air .handle")) == 4
  tab.press("ctrl+z")
  expect tab.count(css(".lane-air .handle")) == 3
  tab.press("ctrl+shift+z")
  tab.press("p")
  expect tab.count(css(".lane-air .handle")) == 4 and tab.is_visible("Pause")
}

test "typing a name sets off no shortcut" {
  tab = open_tab("/")
  tab.press_in("Recipe name", "h")
  expect tab.count(css(".lane .handle")) == 6
}

test "the help opens and closes" {
  tab = open_tab("/")
  tab.press("?")
  expect tab.is_visible(role(:dialog, "How it works"))
  tab.click("Close")
  expect not tab.is_visible(role(:dialog, "How it works"))
}

test "random use never breaks the page" {
  set_time_limit(120s)
  open_tab("/").run_random_steps(150)
}

test "the page fits a phone, even with the last drop's handle at the edge" {
  tab = open_tab("/")
  tab.resize(360, 740)
  load(tab, "Too gentle")
  tab.click("Río Claro")
  tab.click("Step 1: Air to 55% at 120 °C")
  expect not tab.overflows_horizontally(css("html"))
}

test "the page fits a phone when a batch is named by a long lot code" {
  tab = open_tab("/")
  tab.resize(360, 740)
  tab.click("Edit Alto Sol")
  enter(tab, "Batch name", "COOP_SAN_IGNACIO_LOTE_2027_01_MUESTRA_12")
  expect not tab.overflows_horizontally(css("html"))
}

test "no name that's allowed spills out of its panel, at any width" {
  var plan = first_plan
  plan.recipe = Recipe { ..by_the_clock, name: "W".repeat(40), heat: 100, drop: :time(500) }
  for edit batch in plan.batches { batch.name = "{batch.id}{"W".repeat(39)}" }

  tab = open_with(plan)
  tab.click("Step 1: Air to 45% at 2:00")
  for width in [320, 360, 700, 1200, 1600] {
    tab.resize(width, 800)
    for part in [css("html"), css(".hint"), css(".recipe"), css(".results"), css(".finding")] {
      expect not tab.overflows_horizontally(part)
    }
  }
}

test "a verdict that names a batch fits the page, at any width" {
  var plan = first_plan
  plan.recipe.drop = :time(10)
  plan.batches[0].name = "W".repeat(40)

  tab = open_with(plan)
  expect tab.has_text(css(".verdict"), "{plan.batches[0].name} never cracks")
  for width in [320, 360, 700, 1200, 1600] {
    tab.resize(width, 800)
    for part in [css("html"), css(".results")] { expect not tab.overflows_horizontally(part) }
  }
}

test "a long name stays inside its toast, at any width" {
  var plan = first_plan
  plan.recipe.name = "W".repeat(40)

  tab = open_tab("/")
  tab.resize(each(320, 1200), 800)
  open_file(tab, "long.json", json.encode(plan))
  open_file(tab, "{"W".repeat(80)}.json", "hello")
  expect tab.count(css(".toast")) == 2 and not tab.overflows_horizontally(css(".toast"))
  expect tab.bounding_boxes(css(".toast")).all(box => box.x >= 0.0 and box.width < 500.0)
}

test "the widest step fits its row, and the longest time its field, at any width" {
  tab = open_tab("/")
  tab.click("Step 6: Air to 80% at first crack + 0:30")
  enter(tab, "Delay", "20:00")
  for width in [320, 360, 700, 1200, 1600] {
    tab.resize(width, 800)
    for part in ["Delay", css(".summary")] { expect not tab.overflows_horizontally(part) }
  }
}
