import test_tabs { css, open_tab }

with test_tabs

test "the table gives each batch's phases, time, temperature and color" {
  tab = open_tab("/")
  expect tab.texts(css(".results thead th"))
    == ["Batch", "Drying", "Browning", "Development", "Roast time", "At the drop", "Color"]
  expect tab.texts(css(".results tbody tr")) == [
    "Alto Sol 3:29 44% 2:48 35% 1:40 21% 7:57 208.0 °C Light 72",
    "La Loma 4:02 42% 3:54 41% 1:40 17% 9:36 203.8 °C Light 72",
    "Río Claro 4:56 39% 6:08 48% 1:40 13% 12:44 201.5 °C Light 73",
  ]
  expect tab.texts(css(".results .verdict"))
    == ["The batches match, with final colors 1 point apart."]
}

test "each batch has its own findings" {
  tab = open_tab("/")
  expect tab.texts(css("#findings-0 :is(h4, p, li)")) == [
    "Step 4 fires out of order",
    "Heat to 55% at 180 °C fires at 5:11, ahead of:",
    "Step 3: Air to 60% at 5:30",
  ]
  expect tab.texts(css("#findings-1 p"))
    == ["Every step fires, in order, and the beans never stall."]
  expect tab.texts(css("#findings-2 h4")) == ["Stalls from 11:52 to 12:44"]
}

test "a finding takes the playhead to its moment, in its batch" {
  tab = open_tab("/")
  tab.click("Show Río Claro at 11:52")
  expect tab.texts(css(".now")) == ["11:52"]
  expect tab.texts(css(".follow[aria-pressed=true]")) == ["Río Claro"]
}

test "a swatch has the batch's final color" {
  // A color of 72 is six sevenths of the way from the stop at 60 to the one at 74.
  swatch = open_tab("/").attribute(css(".results tr:has(.batch-0) .swatch"), "style") else ""
  expect swatch.contains("rgb(121, 71, 38)")
}
