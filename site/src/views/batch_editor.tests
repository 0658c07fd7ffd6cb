import test_tabs { BrowserTab, css, open_tab }
import ./actions { enter, open_stored, remove_batch }

with test_tabs

const names = css(".follow")

fn sample(tab: BrowserTab) -> Text { tab.texts(css(".batch-0 .sample")).join("") }

test "a batch that's made like another roasts like it, and is kept after a reload" {
  tab = open_tab("/")
  tab.click("Edit Alto Sol")
  enter(tab, "Weight", "420")
  tab.type("Moisture slider", "125")
  enter(tab, "Batch name", " Twin ")
  tab.reload()
  expect tab.texts(css(".results tbody tr"))[0]
    == "Twin 4:56 39% 6:08 48% 1:40 13% 12:44 201.5 °C Light 73"
  expect tab.is_visible("1 finding for Twin")
}

test "a weight or a name that won't do is refused, with the reason" {
  tab = open_tab("/")
  tab.click("Edit Alto Sol")
  enter(tab, "Weight", "9000")
  expect tab.is_visible("Weight has to be from 100 to 600 g.") and tab.value("Weight") == "220"
  enter(tab, "Batch name", "  ")
  expect tab.value("Batch name") == "Alto Sol" and tab.is_disabled("Undo")
}

test "there can be from one batch to six" {
  tab = open_tab("/")
  for _ in 0..3 {
    tab.click("Add a batch")
    tab.press("escape")
  }

  expect tab.count(names) == 6 and not tab.is_visible("Add a batch")
  for name in ["Batch 6", "La Loma", "Batch 4", "Alto Sol", "Batch 5"] { remove_batch(tab, name) }

  tab.click("Edit Río Claro")
  expect tab.is_disabled("Remove this batch")
  expect tab.texts(css(".follow[aria-pressed=true]")) == ["Río Claro"]
}

test "Undo and Redo go back and forth a change at a time" {
  tab = open_tab("/")
  tab.click("Edit Alto Sol")
  enter(tab, "Weight", "250")
  enter(tab, "Weight", "260")
  tab.press("escape")
  tab.click("Undo")
  expect sample(tab) == "250 g · 9.5% water"
  tab.click("Undo")
  expect sample(tab) == "220 g · 9.5% water" and tab.is_disabled("Undo")
  tab.click("Redo")
  expect sample(tab) == "250 g · 9.5% water"
}

test "two tabs keep each other's changes, and neither can undo the other's" {
  (first, second) = (open_tab("/"), open_tab("/"))
  first.click("Edit Alto Sol")
  enter(first, "Weight", "250")
  second.click("Add a batch")
  expect first.count(names) == 4 and sample(second) == "250 g · 9.5% water"
  expect first.is_disabled("Undo")
}

test "the page still opens if what was saved is damaged" {
  tab = open_stored("plan", `{"batches":[]}`)
  expect tab.texts(names) == ["Alto Sol", "La Loma", "Río Claro"]
}

test "a batch is still edited as itself once one before it has gone" {
  tab = open_tab("/")
  remove_batch(tab, "Alto Sol")
  tab.click("Edit La Loma")
  enter(tab, "Weight", "333")
  expect tab.texts(css(".sample")) == ["333 g · 11.0% water", "420 g · 12.5% water"]
}

test "what Undo and Redo bring back is saved, and a new change ends what could be redone" {
  tab = open_tab("/")
  tab.press("h")
  tab.click("Undo")
  tab.click("Redo")
  expect open_tab("/").count(css(".lane .handle")) == 7
  tab.click("Undo")
  expect open_tab("/").count(css(".lane .handle")) == 6 and not tab.is_disabled("Redo")
  tab.press("a")
  expect tab.is_disabled("Redo")
}

test "a weight that's typed is kept when a click elsewhere closes the editor" {
  tab = open_tab("/")
  tab.click("Edit Alto Sol")
  tab.type("Weight", "333")
  tab.click(css("h1"))
  expect not tab.is_visible("Weight") and sample(tab) == "333 g · 9.5% water"
}

test "a weight that's shown is saved, though Escape closed the editor in mid-slide" {
  tab = open_tab("/")
  tab.click("Edit Alto Sol")
  box = tab.bounding_box("Weight slider")
  tab.point_at("Weight slider", box.width / 4.0, box.height / 2.0)
  tab.pointer_down()
  tab.point_at("Weight slider", box.width * 2.0, box.height / 2.0)
  tab.press("escape")
  tab.pointer_up()
  expect sample(tab) == "600 g · 9.5% water"
  tab.reload()
  expect sample(tab) == "600 g · 9.5% water"
}
