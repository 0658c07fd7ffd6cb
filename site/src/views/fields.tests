import test_tabs { css, open_tab }

with test_tabs

// Each row has what to click, a field that it shows, and the values at and just past each limit.
const limits: List<(Text, Text, List<Text>)> = [
  ("Edit Alto Sol", "Weight", ["100", "99", "600", "601"]),
  ("Edit Alto Sol", "Moisture", ["7.0", "6.9", "15.0", "15.1"]),
  ("Charge", "Preheat", ["100", "99", "250", "251"]),
  ("Charge", "First heat", ["0", "-1", "100", "101"]),
  ("Charge", "First air", ["0", "-1", "100", "101"]),
  ("Move step 1", "Time", ["0:00", "-1", "20:00", "20:01"]),
  ("Move step 1", "Level", ["0", "-1", "100", "101"]),
  ("Move step 1", "Glide", ["0:00", "-1", "20:00", "20:01"]),
  ("Move step 2", "Beans at", ["30", "29", "250", "251"]),
  ("Move step 6", "Delay", ["0:00", "-1", "20:00", "20:01"]),
]

test "each setting takes its limits, and refuses what's past them" {
  set_time_limit(120s)
  for (opener, field, values) in limits {
    tab = open_tab("/", browser: field)
    tab.click(opener)
    for pair in values.chunks(2) {
      for typed in pair {
        tab.type(field, typed)
        tab.press("enter")
        expect tab.value(field) == pair[0]
      }
    }

    expect tab.has_text(css("body"), "{field} has to be from {values[0]} to {values[2]}")
  }
}
