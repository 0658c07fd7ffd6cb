import test_tabs { BrowserTab, css, open_tab }

with test_tabs

fn line(tab: BrowserTab, selector: Str) -> Text { tab.attribute(css(selector), "points") else "" }

test "a lane shows each batch's own heat or air" {
  tab = open_tab("/")
  expect line(tab, ".lane-heat .batch-0").contains(" 420,35 ")
  expect line(tab, ".lane-heat .batch-2").contains(" 420,75 ")
  expect line(tab, ".lane-air .batch-0").contains(" 420,73 ")
  expect line(tab, ".lane-air .batch-2").starts_with("0,30 ")
  expect line(tab, ".lane-air .batch-2").ends_with(" 764,80")
}

test "the phase bars give each length, and lie end to end" {
  tab = open_tab("/")
  tab.resize(1800, 900)  // In a narrower window, a short phase has no room for its name.
  expect tab.texts(css(".phases.batch-0 .phase"))
    == ["Drying 3:29", "Browning 2:48", "Development 1:40"]
  expect tab.texts(css(".phases.batch-2 .phase"))
    == ["Drying 4:56", "Browning 6:08", "Development 1:40"]

  track = tab.bounding_box(css(".phases.batch-2"))
  ends = tab.bounding_boxes(css(".phases.batch-2 .phase"))
    .map(box => ((box.x + box.width - track.x) / track.width * 840.0).round())
  expect ends == [296.0, 664.0, 764.0]
}

test "on a phone, the drop's handle leaves the development time in view, and is inside the panel" {
  tab = open_tab("/")
  tab.click(each("Alto Sol", "La Loma", "Río Claro"))
  development = css(".phases:has(.handle) .phase-development b")
  for width in [320, 360, 390, 550] {
    tab.resize(width, 800)
    (handle, panel) = (tab.bounding_box("Move step 7"), tab.bounding_box(css(".timeline")))
    expect tab.texts(development) == ["1:40"] and not handle.overlaps(tab.bounding_box(development))
    expect handle.x + handle.width <= panel.x + panel.width
  }
}
