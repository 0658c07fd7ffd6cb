import test_tabs { BrowserTab, css, open_tab }
import ./actions { enter }

with test_tabs

// Each row has what to click, a field that it shows, and the values at and just past each limit.
const limits: List<(Text, Text, List<Text>)> = [
  ("Edit Alto Sol", "Weight", ["100", "99", "600", "601"]),
  ("Edit Alto Sol", "Moisture", ["7.0", "6.9", "15.0", "15.1"]),
  ("Edit Alto Sol", "Drum trim", ["−40", "-45", "+40", "45"]),
  ("Edit Alto Sol", "Heat trim", ["−30", "-31", "+30", "31"]),
  ("Charge", "Preheat", ["100", "99", "250", "251"]),
  ("Charge", "First heat", ["0", "-1", "100", "101"]),
  ("Charge", "First air", ["0", "-1", "100", "101"]),
  ("Move step 1", "Time", ["0:00", "-1", "20:00", "20:01"]),
  ("Move step 1", "Level", ["0", "-1", "100", "101"]),
  ("Move step 1", "Glide", ["0:00", "-1", "20:00", "20:01"]),
  ("Move step 2", "Beans at", ["30", "29", "250", "251"]),
  ("Move step 6", "Delay", ["0:00", "-1", "20:00", "20:01"]),
]

test "each setting takes its limits, and refuses what's past them" {
  set_time_limit(120s)
  for (opener, field, values) in limits {
    tab = open_tab("/", browser: field)
    tab.click(opener)
    for pair in values.chunks(2) {
      for typed in pair {
        enter(tab, field, typed)
        expect tab.value(field) == pair[0]
      }
    }

    expect tab.has_text(css("body"), "{field} has to be from {values[0]} to {values[2]}")
  }
}

const edit_first_batch = css("#edit-batch-0")

// Each row has what to click, a field that it shows, and something new to type there.
const entries: List<(Text, Text, Text)> = [
  ("Charge", "Recipe name", "Mine"),
  (edit_first_batch, "Batch name", "Lot 9"),
  (edit_first_batch, "Weight", "333"),
  (edit_first_batch, "Moisture", "12.1"),
  (edit_first_batch, "Drum trim", "−15"),
  (edit_first_batch, "Heat trim", "+7"),
  ("Charge", "Preheat", "205"),
  ("Charge", "First heat", "88"),
  ("Charge", "First air", "33"),
  ("Move step 1", "Time", "2:10"),
  ("Move step 1", "Level", "12"),
  ("Move step 1", "Glide", "0:45"),
  ("Move step 2", "Beans at", "140"),
  ("Move step 7", "Delay", "1:10"),
]

type Exit = enter | tab_key | click | tap | keyframe | row | other_batch | reload

fn leave_field(tab: BrowserTab, exit: Exit) {
  match exit {
    :enter => tab.press("enter")
    :tab_key => tab.press("tab")
    :click => tab.click(css("h1"))
    :tap => tab.tap(css("h1"))
    :keyframe => tab.click("Move step 5")
    :row => tab.click("Step 4: Heat to 55% at 180 °C")
    :other_batch => tab.click("Edit Río Claro")
    :reload => tab.reload()
  }
}

fn show_field(tab: BrowserTab, opener: Str) {
  tab.press("escape")
  if tab.attribute(opener, "aria-expanded") != "true" { tab.click(opener) }
}

test "what's typed in any field is saved, however the field is left" {
  set_time_limit(10m)
  (tab, exit) = (open_tab("/"), each(Exit.all))
  for (opener, field, text) in entries {
    before = tab.stored(:local, "plan")
    show_field(tab, opener)
    tab.type(field, text)
    leave_field(tab, exit)
    expect tab.stored(:local, "plan") != before
  }

  tab.reload()
  for (opener, field, text) in entries {
    show_field(tab, opener)
    expect tab.value(field) == text
  }
}

test "Escape closes a batch's editor, and gives up what's half typed" {
  tab = open_tab("/")
  tab.click("Edit Alto Sol")
  tab.type("Weight", "333")
  tab.press("escape")
  tab.click("Edit Alto Sol")
  expect tab.value("Weight") == "220" and tab.is_disabled("Undo")
}

fn point_along(tab: BrowserTab, slider: Str, part: F64) {
  box = tab.bounding_box(slider)
  tab.point_at(slider, box.width * part, box.height / 2.0)
}

// Presses a slider in its middle, and takes it past its right end without letting go.
fn hold_at_end(tab: BrowserTab, slider: Str) {
  point_along(tab, slider, 0.5)
  tab.pointer_down()
  point_along(tab, slider, 0.7)
  point_along(tab, slider, 1.1)
}

// A second tab knows only what's saved.
fn expect_saved(tab: BrowserTab) {
  other = open_tab("/")
  for part in [css(".sample"), css(".trims"), css(".step .what"), css(".results tbody tr")] {
    expect other.texts(part) == tab.texts(part)
  }

  other.close()
}

test "what any slider shows is saved, whether or not it's ever let go" {
  set_time_limit(120s)
  tab = open_tab("/")
  for (opener, field, _) in entries.filter(entry => not entry.1.ends_with("name")) {
    before = tab.stored(:local, "plan")
    show_field(tab, opener)
    hold_at_end(tab, "{field} slider")
    expect tab.stored(:local, "plan") != before
    expect_saved(tab)
    tab.pointer_up()
    tab.click("Undo")
    expect tab.is_disabled("Undo")
  }
}

test "a slide that's cut short is a step of its own for Undo" {
  tab = open_tab("/")
  for field in ["Weight", "Moisture"] {
    tab.click("Edit Alto Sol")
    hold_at_end(tab, "{field} slider")
    tab.press("escape")
    tab.pointer_up()
  }

  for (button, sample) in [
    ("Undo", "600 g · 9.5% water"),
    ("Undo", "220 g · 9.5% water"),
    ("Redo", "600 g · 9.5% water"),
    ("Redo", "600 g · 15.0% water"),
  ] {
    tab.click(button)
    expect tab.texts(css(".batch-0 .sample")) == [sample]
  }
}

test "a slide that ends where it began leaves nothing to undo" {
  tab = open_tab("/")
  tab.click("Charge")
  hold_at_end(tab, "First heat slider")
  tab.pointer_up()
  hold_at_end(tab, "First heat slider")
  tab.pointer_up()
  tab.click("Undo")
  expect tab.value("First heat") == "90" and tab.is_disabled("Undo")
}

test "a click isn't lost to the badge or the reason that a typed value brings" {
  tab = open_tab("/")
  tab.resize(390, 2400)
  tab.click("Edit Alto Sol")
  tab.type("Heat trim", "5")
  tab.click("Play")
  expect tab.is_visible("Pause") and tab.texts(css(".trims")) == ["Heat +5 pts"]
  tab.click("Pause")

  tab.click("Move step 1")
  tab.type("Time", "20:00")
  tab.click("Step 6: Air to 80% at first crack + 0:30")
  expect tab.value("Delay") == "0:30" and tab.has_text(css("#fit-status"), "La Loma has a finding")
  expect tab.is_visible("Left waiting in Alto Sol, La Loma and Río Claro")
}
