import test_tabs { BrowserTab, css, open_tab }

with test_tabs

// Each row has what to click, a field that it shows, and the values at and just past each limit.
const limits: List<(Text, Text, List<Text>)> = [
  ("Edit Alto Sol", "Weight", ["100", "99", "600", "601"]),
  ("Edit Alto Sol", "Moisture", ["7.0", "6.9", "15.0", "15.1"]),
  ("Charge", "Preheat", ["100", "99", "250", "251"]),
  ("Charge", "First heat", ["0", "-1", "100", "101"]),
  ("Charge", "First air", ["0", "-1", "100", "101"]),
  ("Move step 1", "Time", ["0:00", "-1", "20:00", "20:01"]),
  ("Move step 1", "Level", ["0", "-1", "100", "101"]),
  ("Move step 1", "Glide", ["0:00", "-1", "20:00", "20:01"]),
  ("Move step 2", "Beans at", ["30", "29", "250", "251"]),
  ("Move step 6", "Delay", ["0:00", "-1", "20:00", "20:01"]),
]

test "each setting takes its limits, and refuses what's past them" {
  set_time_limit(120s)
  for (opener, field, values) in limits {
    tab = open_tab("/", browser: field)
    tab.click(opener)
    for pair in values.chunks(2) {
      for typed in pair {
        tab.type(field, typed)
        tab.press("enter")
        expect tab.value(field) == pair[0]
      }
    }

    expect tab.has_text(css("body"), "{field} has to be from {values[0]} to {values[2]}")
  }
}

const edit_first_batch = css("#edit-batch-0")

// Each row has what to click, a field that it shows, and something new to type there.
const entries: List<(Text, Text, Text)> = [
  ("Charge", "Recipe name", "Mine"),
  (edit_first_batch, "Batch name", "Lot 9"),
  (edit_first_batch, "Weight", "333"),
  (edit_first_batch, "Moisture", "12.1"),
  ("Charge", "Preheat", "205"),
  ("Charge", "First heat", "88"),
  ("Charge", "First air", "33"),
  ("Move step 1", "Time", "2:10"),
  ("Move step 1", "Level", "12"),
  ("Move step 1", "Glide", "0:45"),
  ("Move step 2", "Beans at", "140"),
  ("Move step 7", "Delay", "1:10"),
]

type Exit = enter | tab_key | click | tap | keyframe | row | other_batch | reload

fn leave_field(tab: BrowserTab, exit: Exit) {
  match exit {
    :enter => tab.press("enter")
    :tab_key => tab.press("tab")
    :click => tab.click(css("h1"))
    :tap => tab.tap(css("h1"))
    :keyframe => tab.click("Move step 5")
    :row => tab.click("Step 4: Heat to 55% at 180 °C")
    :other_batch => tab.click("Edit Río Claro")
    :reload => tab.reload()
  }
}

fn show_field(tab: BrowserTab, opener: Str) {
  tab.press("escape")
  if tab.attribute(opener, "aria-expanded") != "true" { tab.click(opener) }
}

test "what's typed in any field is saved, however the field is left" {
  set_time_limit(120s)
  (tab, exit) = (open_tab("/"), each(Exit.all))
  for (opener, field, text) in entries {
    before = tab.stored(:local, "plan")
    show_field(tab, opener)
    tab.type(field, text)
    leave_field(tab, exit)
    expect tab.stored(:local, "plan") != before
  }

  tab.reload()
  for (opener, field, text) in entries {
    show_field(tab, opener)
    expect tab.value(field) == text
  }
}

test "Escape closes a batch's editor, and gives up what's half typed" {
  tab = open_tab("/")
  tab.click("Edit Alto Sol")
  tab.type("Weight", "333")
  tab.press("escape")
  tab.click("Edit Alto Sol")
  expect tab.value("Weight") == "220" and tab.is_disabled("Undo")
}
