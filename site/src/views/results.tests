import test_tabs { BrowserTab, css, open_tab }
import ./actions { enter, load, remove_batch, trim }

with test_tabs

test "the table gives each batch's phases, time, temperature and color" {
  tab = open_tab("/")
  expect tab.texts(css(".results thead th"))
    == ["Batch", "Drying", "Browning", "Development", "Roast time", "At the drop", "Color"]
  expect tab.texts(css(".results tbody tr")) == [
    "Alto Sol 3:29 44% 2:48 35% 1:40 21% 7:57 208.0 °C Light 72",
    "La Loma 4:02 42% 3:54 41% 1:40 17% 9:36 203.8 °C Light 72",
    "Río Claro 4:56 39% 6:08 48% 1:40 13% 12:44 201.5 °C Light 73",
  ]
  expect tab.texts(css(".results .verdict")) == ["The batches differ, with roast times 4:47 apart."]
}

test "each batch has its own findings" {
  tab = open_tab("/")
  expect tab.texts(css("#findings-0 :is(h4, p, li)")) == [
    "Step 4 fires out of order",
    "Heat to 55% at 180 °C fires at 5:11, ahead of:",
    "Step 3: Air to 60% at 5:30",
  ]
  expect tab.texts(css("#findings-1 p"))
    == ["Every step fires, in order, and the beans never stall."]
  expect tab.texts(css("#findings-2 h4")) == ["Stalls from 11:52 to 12:44"]
}

test "a finding takes the playhead to its moment, in its batch" {
  tab = open_tab("/")
  tab.click("Show Río Claro at 11:52")
  expect tab.texts(css(".now")) == ["11:52"]
  expect tab.texts(css(".follow[aria-pressed=true]")) == ["Río Claro"]
}

test "a swatch has the batch's final color" {
  // A color of 72 is six sevenths of the way from the stop at 60 to the one at 74.
  swatch = open_tab("/").attribute(css(".results tr:has(.batch-0) .swatch"), "style") else ""
  expect swatch.contains("rgb(121, 71, 38)")
}

// The verdict is shown both in the top bar and over the results.
fn expect_verdict(tab: BrowserTab, tone: Str, words: Text) {
  expect tab.texts(css(".verdict.{tone}")) == [words, words]
}

const colors = css(".results td:last-child")

test "a batch that never cracks can't be compared, but one that stalls can" {
  tab = open_tab("/")
  load(tab, "Too gentle")
  expect_verdict(tab, "warning", "The batches differ, with final colors 6 points apart.")
  remove_batch(tab, "La Loma")
  expect_verdict(tab, "warning", "The batches can't be compared: Río Claro never cracks.")
  expect tab.texts(colors) == ["Light 72", "Light 69"]

  tab.click("Undo")
  remove_batch(tab, "Río Claro")
  expect_verdict(tab, "warning", "The batches differ, with roast times 6:30 apart.")
  expect tab.count(css(".findings section:has(.finding-stall)")) == 2
  tab.click("Edit Alto Sol")
  enter(tab, "Weight", "300")
  enter(tab, "Moisture", "11")
  expect_verdict(tab, "success", "The batches match, with final colors 0 points apart.")
  expect tab.count(css(".findings section:has(.finding-stall)")) == 2
}

fn weigh_alto_sol(tab: BrowserTab, grams: Str) {
  tab.click("Edit Alto Sol")
  enter(tab, "Weight", grams)
  tab.press("escape")
}

fn is_match(tab: BrowserTab) -> Bool {
  tab.has_text(css(".results .verdict.success"), "The batches match")
}

test "batches differ if their roast times are over a minute apart, or their shares over three" {
  tab = open_tab("/")
  load(tab, "By the beans")
  remove_batch(tab, "Río Claro")
  weigh_alto_sol(tab, "260")
  expect_verdict(tab, "warning", "The batches differ, with roast times 1:01 apart.")
  weigh_alto_sol(tab, "261")
  expect is_match(tab)

  weigh_alto_sol(tab, "220")
  load(tab, "By the clock")
  trim(tab, "Alto Sol", 0, -12)
  shares = css(".results td:nth-child(4) small")
  expect tab.texts(shares) == ["22%", "18%"]
  expect_verdict(tab, "warning", "The batches differ, with development shares 4 points apart.")
  trim(tab, "Alto Sol", -5, -11)
  expect tab.texts(shares) == ["21%", "18%"] and is_match(tab)
}

fn open_new_recipe(heat: Str) -> BrowserTab {
  tab = open_tab("/")
  load(tab, "New recipe")
  tab.click("Charge")
  enter(tab, "First heat", heat)
  tab.click("Step 1: Drop at first crack + 1:30")
  tab
}

test "batches that burn can't be compared" {
  tab = open_new_recipe("100")
  tab.click("Clock")
  enter(tab, "Time", "20:00")
  expect tab.texts(colors) == ["Burnt 100", "Burnt 100", "Burnt 100"]
  expect_verdict(tab, "warning", "The batches can't be compared: Alto Sol burns.")
}

test "batches match until the second in which one burns" {
  tab = open_tab("/")
  load(tab, "New recipe")
  remove_batch(tab, "Río Claro")
  tab.click("Edit Alto Sol")
  enter(tab, "Weight", "300")
  enter(tab, "Moisture", "11")
  tab.press("escape")
  tab.click("Step 1: Drop at first crack + 1:30")
  tab.click("Clock")
  enter(tab, "Time", "13:03")
  expect tab.texts(colors) == ["Dark 95", "Dark 95"]
  expect tab.count(css(".finding.clear")) == 2 and is_match(tab)

  enter(tab, "Time", "13:04")
  expect tab.texts(colors) == ["Burnt 96", "Burnt 96"]
  expect tab.texts(titles) == ["Burns at 13:04", "Burns at 13:04"]
  expect_verdict(tab, "warning", "The batches can't be compared: Alto Sol burns.")
}

test "batches that are cut off can't be compared" {
  tab = open_new_recipe("55")
  tab.click("Temperature")
  enter(tab, "Beans at", "240")
  remove_batch(tab, "Alto Sol")
  tab.click("Edit La Loma")
  enter(tab, "Weight", "420")
  enter(tab, "Moisture", "12.5")

  // They crack at 19:02.
  expect tab.texts(css(".results td:nth-child(4)")) == ["0:58 5%", "0:58 5%"]
  expect tab.texts(colors) == ["Light 71", "Light 71"]
  expect_verdict(tab, "warning", "The batches can't be compared: La Loma is cut off.")
}

fn add_heat_at_first_crack(tab: BrowserTab, level: Str) {
  tab.click("Add heat")
  tab.click("First crack")
  for (field, text) in [("Delay", "0:00"), ("Level", level), ("Glide", "0:20")] {
    enter(tab, field, text)
  }
}

const titles = css(".finding h4")
const links = css(".finding button")

test "a keyframe that another overrides is reported, in the batches where that happens" {
  tab = open_tab("/")
  load(tab, "New recipe")
  add_heat_at_first_crack(tab, "70")
  add_heat_at_first_crack(tab, "40")
  expect tab.texts(titles) == List.filled(3, Text("Step 1 is overridden"))
  expect tab.texts(css(".finding li")) == List.filled(3, Text("Step 2: Heat to 70% at first crack"))
  expect tab.texts(links)
    == ["Show Alto Sol at 7:38", "Show La Loma at 9:21", "Show Río Claro at 11:54"]
  expect tab.texts(colors) == ["Light 73", "Light 74", "Light 74"]
  expect tab.count(css(".step .badge")) == 0

  tab.click("Clock")
  enter(tab, "Time", "9:21")
  expect tab.texts(css("#findings-1 h4")) == ["Step 1 is overridden"]
  expect tab.texts(titles).count(title => title.ends_with("overridden")) == 1
  enter(tab, "Time", "9:20")
  expect tab.is_visible(css("#findings-1 .clear"))
}

test "a keyframe that fires with the drop is reported, and one a second sooner isn't" {
  tab = open_tab("/")
  load(tab, "By the beans")
  tab.click("Step 7: Drop at first crack + 1:40")
  enter(tab, "Delay", "0:30")
  expect tab.texts(titles) == List.filled(3, Text("Step 6 fires with the drop"))
  expect tab.texts(links)
    == ["Show Alto Sol at 6:37", "Show La Loma at 8:02", "Show Río Claro at 10:19"]
  expect tab.count(css(".step .badge")) == 0

  enter(tab, "Delay", "0:31")
  expect tab.count(css(".finding.clear")) == 3
}

test "beans that are dropped as they yellow have reached 150 °C, and a second sooner they haven't" {
  tab = open_tab("/")
  (row, found) = (css(".results tr:has(.batch-1)"), css("#findings-1 h4"))
  tab.click("Step 7: Drop at first crack + 1:40")
  tab.click("Clock")
  enter(tab, "Time", "4:01")
  expect tab.texts(row)[0].starts_with("La Loma 4:01 100% 0:00 0% 0:00 0% 4:01 149.9 °C")
  expect tab.texts(found).first() == "Never reaches 150 °C"

  enter(tab, "Time", "4:02")
  expect tab.texts(row)[0].starts_with("La Loma 4:02 100% 0:00 0% 0:00 0% 4:02 150.1 °C")
  expect not tab.texts(found).has("Never reaches 150 °C")
  expect tab.texts(found).last() == "Step 2 fires with the drop"
}
