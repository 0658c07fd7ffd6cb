import test_tabs { css, open_tab }
import ./actions { enter, step_times }

with test_tabs

test "the steps have the followed batch's times, and light up as the playhead passes" {
  tab = open_tab("/")
  expect tab.texts(step_times) == ["0:00", "2:00", "4:02", "5:30", "6:14", "7:56", "8:26", "9:36"]
  tab.click("Alto Sol")
  expect tab.texts(step_times) == ["0:00", "2:00", "3:29", "5:30", "5:11", "6:17", "6:47", "7:57"]
  tab.type("Playhead", "311")
  expect tab.texts(css(".step.fired .number")) == ["1", "2", "4"]
}

test "a step says when it fires in each batch" {
  tab = open_tab("/")
  tab.click("Step 4: Heat to 55% at 180 °C")
  expect tab.texts(css(".firing-times li")) == ["Alto Sol 5:11", "La Loma 6:14", "Río Claro 8:05"]
  expect tab.count(css(".firing")) == 3
}

test "tying a step to a temperature keeps its place, and mends the order" {
  tab = open_tab("/")
  expect tab.texts(css(".step .badge")) == List.filled(2, Text("Out of order in Alto Sol"))
  tab.click("Step 3: Air to 60% at 5:30")
  tab.click("Temperature")
  expect tab.value("Beans at") == "171" and tab.count(css(".step .badge")) == 0
}

test "a step that waits too long is reported in each batch that leaves it waiting" {
  tab = open_tab("/")
  tab.click("Step 3: Air to 60% at 5:30")
  enter(tab, "Time", "11:00")
  expect tab.texts(css(".firing-times b")) == ["never", "never", "11:00"]
  expect tab.texts(css(".step.open .badge")) == ["Left waiting in Alto Sol and La Loma"]
  expect tab.texts(css(".finding-unreached h4")) == ["Never reaches 11:00", "Never reaches 11:00"]
  expect tab.texts(css("#findings-0 li")) == ["Step 3: Air to 60% at 11:00"]
}

test "a step is flagged whichever batch is followed, even one in which it fires" {
  // Only Alto Sol is dropped before 9:00. In the others, step 3 is passed by those below it.
  tab = open_tab("/")
  tab.click("Step 3: Air to 60% at 5:30")
  enter(tab, "Time", "9:00")
  for (name, time) in [("Alto Sol", "never"), ("La Loma", "9:00"), ("Río Claro", "9:00")] {
    tab.click(name)
    expect tab.texts(css(".step.open .when")) == [time]
    expect tab.texts(css(".step .badge")) == [
      "Left waiting in Alto Sol",
      "Out of order in La Loma and Río Claro",
      "Out of order in La Loma",
      "Out of order in La Loma",
    ]
  }
}

test "an early drop shortens every roast" {
  tab = open_tab("/")
  tab.click("Step 7: Drop at first crack + 1:40")
  tab.click("Clock")
  enter(tab, "Time", "4:00")
  expect tab.texts(css(".phase b")) == ["3:29", "0:31", "4:00", "4:00"]
  expect tab.texts(css(".now")) == ["4:00"]
  expect tab.texts(css("#findings-0 li")).has("Step 5: Heat to 35% at first crack")
}

test "a keyframe is added at the playhead, changed and deleted" {
  tab = open_tab("/")
  tab.type("Playhead", "300")
  tab.click("Add heat")
  expect tab.is_visible("Step 3: Heat to 75% at 164 °C")
  enter(tab, "Level", "40")
  enter(tab, "Glide", "0:00")
  expect tab.texts(css(".batch-1 .dials")) == ["Heat 40% · Air 45%"]
  tab.click("Delete step 3")
  expect tab.texts(css(".batch-1 .dials")) == ["Heat 75% · Air 45%"] and tab.count(step_times) == 8
}

test "a temperature and a delay can be typed" {
  tab = open_tab("/")
  tab.click("Step 2: Heat to 75% at 150 °C")
  enter(tab, "Beans at", "130")
  tab.click("Step 6: Air to 80% at first crack + 0:30")
  enter(tab, "Delay", "0:45")
  expect tab.is_visible("Step 2: Heat to 75% at 130 °C")
  expect tab.is_visible("Step 6: Air to 80% at first crack + 0:45")
}

test "what's half typed for one step doesn't go to the next" {
  tab = open_tab("/")
  tab.click("Step 1: Air to 45% at 2:00")
  tab.type("Level", "12")
  tab.click("Step 3: Air to 60% at 5:30")
  expect tab.value("Level") == "60" and tab.is_visible("Step 1: Air to 12% at 2:00")
}

test "the charge sets how every roast begins" {
  tab = open_tab("/")
  tab.click("Back to the start")
  tab.click("Charge")
  enter(tab, "First heat", "70")
  enter(tab, "First air", "10")
  enter(tab, "Preheat", "180")
  expect tab.texts(css(".batch-2 .dials")) == ["Heat 70% · Air 10%"]
  expect (tab.attribute(css(".drum"), "points") else "").starts_with("0,180 ")
}
