import test_tabs { css, open_blank_tab, open_tab }
import ./actions { bring_back, enter, open_file, shown_trims, trim }

with test_tabs

const rows = css(".results tbody tr")

test "trims change their own batch's roast, and neither the recipe nor another batch" {
  tab = open_tab("/")
  (before, recipe) = (tab.texts(rows), tab.texts(css(".step .what")))
  trim(tab, "Río Claro", 20, 15)
  expect tab.texts(rows)[2].starts_with("Río Claro 4:04 42% 3:55 41% 1:40 17% 9:39")
  expect tab.texts(rows)[..2] == before[..2]

  tab.click("Río Claro")
  tab.click("Back to the start")
  expect tab.texts(css(".step .what")) == recipe
  expect tab.texts(css(".dials"))
    == ["Heat 90% · Air 30%", "Heat 90% · Air 30%", "Heat 100% · Air 30%"]
  expect (tab.attribute(css(".drum"), "points") else "").starts_with("0,230 ")
  expect (tab.attribute(css(".lane-heat .batch-2"), "points") else "").contains(" 300,90 ")
}

test "a card shows each trim unless it's zero, and a new batch has none" {
  tab = open_tab("/")
  expect shown_trims(tab) == ["", "", ""]
  trim(tab, "Alto Sol", -20, 0)
  trim(tab, "La Loma", 0, 3)
  trim(tab, "Río Claro", 5, -30)
  tab.click("Add a batch")
  expect shown_trims(tab) == ["Drum −20 °C", "Heat +3 pts", "Drum +5 °C, Heat −30 pts", ""]
}

test "a heat trim of one point is singular on its card" {
  tab = open_tab("/")
  trim(tab, "Alto Sol", 0, 1)
  trim(tab, "La Loma", 0, -1)
  trim(tab, "Río Claro", 0, 2)
  expect shown_trims(tab) == ["Heat +1 pt", "Heat −1 pt", "Heat +2 pts"]
}

test "a drum trim goes in fives" {
  tab = open_tab("/")
  tab.click("Edit Alto Sol")
  enter(tab, "Drum trim", "12")
  expect tab.is_visible("Drum trim has to be from −40 to +40 °C, in steps of 5.")
  expect tab.value("Drum trim") == "0" and tab.is_disabled("Undo")
  tab.press_in("Drum trim slider", "left")
  expect tab.value("Drum trim") == "−5"
}

test "trims are undone, saved and downloaded, and a file with a bad one is refused" {
  tab = open_tab("/")
  trim(tab, "Río Claro", 20, 15)
  tab.click("Undo")
  expect shown_trims(tab) == ["", "", "Drum +20 °C"]
  tab.click("Redo")
  tab.click("Download")
  tab.reload()
  expect shown_trims(tab) == ["", "", "Drum +20 °C, Heat +15 pts"]

  (other, good) = (open_tab("/", browser: "other"), tab.downloads()[0].text())
  for (drum, heat) in [(20, 31), (20, -31), (12, 15), (-12, 15), (45, 15), (-45, 15)] {
    name = "{drum} {heat}.json"
    open_file(other, name, good.replace(`"drum":20,"heat":15`, "\"drum\":{drum},\"heat\":{heat}"))
    expect other.is_visible("{name} isn't a roast that this page can read.")
  }

  open_file(other, "good.json", good)
  expect shown_trims(other) == shown_trims(tab) and other.texts(rows) == tab.texts(rows)
}

// This is as the page wrote it before there were trims.
fn old_plan(name: Str) -> Text {
  `{"recipe":{"name":"NAME","preheat":210,"heat":90,"air":30,"keyframes":[],"drop":{"crack":100}},`.replace(
    "NAME",
    name,
  ) + `"batches":[{"id":2,"name":"Río Claro","grams":420,"moisture":125}]}`
}

test "a plan that was saved, kept or downloaded before there were trims opens with none" {
  tab = open_blank_tab()
  tab.store(:local, "plan", old_plan("Saved"))
  tab.store(
    :local,
    "earlier",
    `[{"plan":` + old_plan("Kept") + `,"replaced_at":"2027-01-05T09:00:00Z"}]`,
  )
  tab.visit("/")
  expect tab.value("Recipe name") == "Saved" and shown_trims(tab) == [""]

  bring_back(tab, "Kept")
  expect tab.value("Recipe name") == "Kept" and shown_trims(tab) == [""]

  open_file(tab, "old.json", old_plan("Downloaded"))
  expect tab.value("Recipe name") == "Downloaded" and shown_trims(tab) == [""]
  expect tab.count(css(".unread")) == 0
}
