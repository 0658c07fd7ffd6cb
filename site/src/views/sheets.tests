import test_tabs { BrowserTab, css, open_tab }
import ../rules/examples { first_plan }
import ./actions { enter, fit_to, load, open_file, open_with, trim }

with test_tabs

fn steps(tab: BrowserTab, batch: Int) -> List<Text> { tab.texts(css("#sheet-{batch} tbody tr")) }

fn facts(tab: BrowserTab, batch: Int) -> List<Text> {
  tab.texts(css("#sheet-{batch} :is(h3, dl > div, h4, li)"))
}

test "a sheet lists the steps as they fire in its batch, and how the roast turns out" {
  tab = open_tab("/")
  tab.click("Roast sheets")
  expect tab.texts(css(".roast-sheet h3")) == ["Alto Sol", "La Loma", "Río Claro"]
  expect tab.texts(css("#sheet-0 thead th")) == ["Step", "Cue", "Change", "Glide", "Time", "Beans"]
  expect steps(tab, 0) == [
    "1 2:00 Air to 45% 0:30 2:00 110.2 °C",
    "2 150 °C Heat to 75% 0:30 3:29 150.1 °C",
    "4 180 °C Heat to 55% 0:45 5:11 180.2 °C",
    "3 5:30 Air to 60% 0:30 5:30 184.6 °C",
    "5 first crack Heat to 35% 0:20 6:17 194.8 °C",
    "6 first crack + 0:30 Air to 80% 0:20 6:47 200.2 °C",
    "7 first crack + 1:40 Drop – 7:57 208.0 °C",
  ]
  expect facts(tab, 0) == [
    "Alto Sol",
    "Recipe House sample roast",
    "Batch 220 g, 9.5% water",
    "Charge 210 °C drum, 90% heat, 30% air",
    "First crack 6:17",
    "Drying 3:29 44%",
    "Browning 2:48 35%",
    "Development 1:40 21%",
    "Roast time 7:57",
    "Color Light 72",
    "Findings",
    "Step 4 fires out of order",
  ]
  expect facts(tab, 1).last() == "No findings"

  tab.click("Close")
  expect tab.count(css(".roast-sheet")) == 0
}

// Returns each step's number, change and time.
fn changes(tab: BrowserTab, batch: Int) -> List<Text> {
  tab.texts(css("#sheet-{batch} tbody tr > :is(:nth-child(1), :nth-child(3), :nth-child(5))"))
    .chunks(3)
    .map(cells => cells.join(", "))
}

test "the steps that never fire come last, and are marked" {
  tab = open_tab("/")
  load(tab, "Too gentle")
  tab.click("Roast sheets")
  expect changes(tab, 2) == [
    "1, Air to 55%, 3:23",
    "2, Heat to 55%, 5:48",
    "3, Heat to 42%, 9:16",
    "4, Air to 80%, Never fires",
    "5, Drop, Never fires",
  ]
  expect facts(tab, 2).has("First crack Never") and facts(tab, 2).has("Roast time 20:00, cut off")
}

test "a sheet has the trimmed levels, and the recipe keeps its own" {
  tab = open_tab("/")
  load(tab, "By the beans")
  tab.click("Charge")
  enter(tab, "Preheat", "230")
  tab.click("Move step 5")
  enter(tab, "Level", "0")
  trim(tab, "Río Claro", 40, 30)
  tab.click("Río Claro")
  expect tab.texts(css(".step.control-heat .what b"))
    == ["Heat to 80%", "Heat to 65%", "Heat to 0%"]

  tab.click("Roast sheets")
  expect facts(tab, 2).has("Charge 250 °C drum, 100% heat, 30% air")
  expect changes(tab, 2).filter(change => change.contains("Heat"))
    == ["2, Heat to 100%, 3:39", "4, Heat to 95%, 5:59", "5, Heat to 0%, 6:54"]
  expect steps(tab, 2).last() == "7 first crack + 1:40 Drop – 8:34 206.8 °C"
  expect tab.texts(css("#sheet-2 li")) == ["Stalls from 7:50 to 8:34"]
}

// A test can't read a color or a page break, so print a PDF to see those.
test "the sheets print without the editor" {
  tab = open_tab("/")
  load(tab, "By the beans")
  tab.click("Roast sheets")
  others = [css(".top"), css(".trays"), css(".timeline"), css(".recipe"), css(".toast"), "Print"]
  expect others.all(part => tab.count(part) == 1)

  tab.set_printing(true)
  expect others.all(part => not tab.is_visible(part)) and tab.is_visible(css("#sheet-2"))
}

test "the sheets and the tools above the timeline fit a phone, with the longest names" {
  var plan = first_plan
  plan.recipe.name = "W".repeat(40)
  plan.recipe.keyframes[5].cue = :crack(1200)
  for edit batch in plan.batches {
    batch.name = "{batch.id}{"W".repeat(39)}"
    (batch.trims.drum, batch.trims.heat) = (-40, 30)
  }

  tab = open_with(plan)
  tab.resize(320, 600)
  for part in [css("html"), css(".fit"), css(".trims")] {
    expect not tab.overflows_horizontally(part)
  }

  tab.click("Roast sheets")
  if each(false, true) { tab.click(checkbox) }
  expect not tab.overflows_horizontally(css(".sheets"))
  for part in [css("#sheet-0 table"), css(".rounding")] {
    box = tab.bounding_box(part)
    expect box.x >= 0.0 and box.x + box.width <= 320.0
  }
}

const checkbox = "Round times to 5 seconds"
const rounded_notes = css(".roast-sheet p", text: "Times are rounded to 5 seconds.")

fn column(tab: BrowserTab, batch: Int, position: Int) -> Text {
  tab.texts(css("#sheet-{batch} tbody tr > :nth-child({position})")).join(", ")
}

fn times(tab: BrowserTab, batch: Int) -> Text { column(tab, batch, 5) }

// First crack, the three phases and the roast time.
fn ending(tab: BrowserTab, batch: Int) -> List<Text> {
  tab.texts(css("#sheet-{batch} .ending dd"))[..5]
}

fn open_rounded(tab: BrowserTab) {
  tab.click("Roast sheets")
  tab.click(checkbox)
}

test "ticking the box rounds the sheets' times, and nothing else on the page" {
  tab = open_tab("/")
  fit_to(tab, "La Loma")
  page = tab.texts(css("main"))
  tab.click("Roast sheets")
  expect not tab.is_checked(checkbox) and tab.count(rounded_notes) == 0
  expect times(tab, 2) == "2:00, 4:04, 5:30, 6:18, 7:59, 8:29, 9:39"

  tab.click(checkbox)
  expect times(tab, 2) == "2:00, 4:05, 5:30, 6:20, 8:00, 8:30, 9:40"
  expect steps(tab, 2)[3] == "4 180 °C Heat to 70% 0:45 6:20 180.1 °C"
  expect ending(tab, 2) == ["8:00", "4:05 42%", "3:55 41%", "1:40 17%", "9:40"]

  tab.click("Close")
  expect tab.texts(css(".results tbody tr"))[2]
    .starts_with("Río Claro 4:04 42% 3:55 41% 1:40 17% 9:39")
  expect tab.texts(css("main")) == page
}

test "a cue and a glide aren't rounded, and unticking the box brings the exact times back" {
  tab = open_tab("/")
  fit_to(tab, "La Loma")
  tab.click("Step 6: Air to 80% at first crack + 0:30")
  enter(tab, "Delay", "0:29")
  enter(tab, "Glide", "0:22")
  open_rounded(tab)
  expect steps(tab, 2)[5] == "6 first crack + 0:29 Air to 80% 0:22 8:30 201.3 °C"
  expect tab.count(rounded_notes) == 3

  tab.click(checkbox)
  expect steps(tab, 2)[5] == "6 first crack + 0:29 Air to 80% 0:22 8:28 201.3 °C"
  expect tab.count(rounded_notes) == 0
}

test "a rounded sheet keeps its steps' order, and its findings" {
  tab = open_tab("/")
  tab.click("Edit Alto Sol")
  enter(tab, "Weight", "215")
  tab.press("escape")
  open_rounded(tab)
  expect column(tab, 0, 1) == "1, 2, 4, 3, 5, 6, 7"
  expect times(tab, 0) == "2:00, 3:30, 5:10, 5:30, 6:15, 6:45, 7:55"
  expect ending(tab, 0)[1..4].map(length => Text(length.cut(' ').0)) == ["3:30", "2:45", "1:40"]
  expect tab.texts(css("#sheet-0 li")) == ["Step 4 fires out of order"]
}

test "times that are round already stay, and a phase may be rounded down" {
  tab = open_tab("/")
  load(tab, "By the clock")
  tab.click("Roast sheets")
  exact = steps(tab, 0)
  expect ending(tab, 0) == ["6:03", "3:29 38%", "2:34 27%", "3:12 35%", "9:15"]

  tab.click(checkbox)
  expect times(tab, 0) == "2:00, 4:00, 5:15, 6:30, 7:30, 8:00, 9:15" and steps(tab, 0) == exact
  expect ending(tab, 0) == ["6:05", "3:30 38%", "2:35 27%", "3:10 35%", "9:15"]
}

test "a rounded sheet still says what never comes, and when the beans stall" {
  tab = open_tab("/")
  load(tab, "Too gentle")
  tab.click("Edit Río Claro")
  enter(tab, "Weight", "430")
  tab.press("escape")
  open_rounded(tab)
  expect times(tab, 2) == "3:25, 5:55, 9:30, Never fires, Never fires"
  expect ending(tab, 2) == ["Never", "5:55 29%", "14:05 71%", "0:00 0%", "20:00, cut off"]
  expect facts(tab, 2).has("Stalls from 11:04 to 20:00")
}

test "a rounded step is never shown before its milestone" {
  tab = open_tab("/")
  tab.click("Roast sheets")
  expect times(tab, 0) == "2:00, 3:29, 5:11, 5:30, 6:17, 6:47, 7:57"
  tab.click(checkbox)
  expect times(tab, 0) == "2:00, 3:30, 5:15, 5:30, 6:20, 6:50, 8:00"
}

test "the box is remembered, and isn't part of the plan" {
  tab = open_tab("/")
  tab.click("Download")
  open_rounded(tab)
  tab.click("Close")
  tab.click("Download")
  expect tab.is_disabled("Undo") and tab.downloads()[1].body == tab.downloads()[0].body

  load(tab, "By the beans")
  tab.click("Undo")
  open_file(tab, "same.json", tab.downloads()[0].body)
  tab.reload()
  tab.click("Roast sheets")
  expect tab.is_checked(checkbox) and tab.count(rounded_notes) == 3

  tab.click(checkbox)
  tab.reload()
  tab.click("Roast sheets")
  expect not tab.is_checked(checkbox)
}

test "ticking the box rounds another tab's sheets, and leaves its Undo alone" {
  (tab, other) = (open_tab("/"), open_tab("/"))
  load(other, "By the beans")
  other.click("Roast sheets")
  open_rounded(tab)
  expect other.is_checked(checkbox) and other.count(rounded_notes) == 3
  other.click("Close")
  expect not other.is_disabled("Undo")
}

test "a browser that saves nothing still rounds" {
  tab = open_tab("/")
  tab.set_storage_full(true)
  open_rounded(tab)
  expect tab.is_checked(checkbox) and tab.count(rounded_notes) == 3
}

test "each printed sheet says that it's rounded, and the box isn't printed" {
  tab = open_tab("/")
  open_rounded(tab)
  expect tab.is_visible(checkbox) and tab.is_visible(css(".rounding"))

  tab.set_printing(true)
  expect not tab.is_visible(checkbox) and not tab.is_visible(css(".rounding"))
  for batch in 0..3 {
    expect tab.is_visible(css("#sheet-{batch} p", text: "Times are rounded to 5 seconds."))
  }
}
