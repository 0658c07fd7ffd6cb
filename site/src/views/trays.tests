import test_tabs { BrowserTab, css, open_tab }
import ./actions { remove_batch, step_times }

with test_tabs

test "each tray shows its batch as it is under the playhead" {
  tab = open_tab("/")
  tab.type("Playhead", "420")
  expect tab.texts(css(".tray .sample"))
    == ["220 g · 9.5% water", "300 g · 11.0% water", "420 g · 12.5% water"]
  expect tab.texts(css(".tray .temperature")) == ["202.2 °C", "188.2 °C", "171.5 °C"]
  expect tab.texts(css(".tray .stage"))
    == ["Development · 9.7 °C/min", "Browning · 10.1 °C/min", "Browning · 8.8 °C/min"]
  expect tab.texts(css(".tray .dials"))
    == ["Heat 35% · Air 73%", "Heat 55% · Air 60%", "Heat 75% · Air 60%"]
}

test "a batch stays as it was dropped while the others go on" {
  tab = open_tab("/")
  tab.type("Playhead", "476")
  expect tab.texts(css(".tray.batch-0 .stage"))[0].starts_with("Development")
  tab.type("Playhead", "480")
  expect tab.texts(css(".tray.batch-0 :is(.temperature, .stage, .dials)"))
    == ["208.0 °C", "Dropped · 7:57", "Light · Color 72"]
}

test "the beans change color, and begin to pop at first crack" {
  tab = open_tab("/")
  first_bean = css(".tray.batch-1 .beans > g:first-of-type ellipse")
  tab.type("Playhead", "0")
  green = tab.attribute(first_bean, "fill")
  expect tab.count(css(".tray.batch-1 .bean")) == 30

  tab.type("Playhead", "475")
  expect tab.attribute(first_bean, "fill") != green and tab.count(css(".batch-1 .popped")) == 0
  tab.type("Playhead", "476")
  expect tab.count(css(".batch-1 .popped")) > 0 and tab.count(css(".batch-2 .popped")) == 0

  // La Loma's color is 54 at 7:00, which is two thirds of the way from tan to cinnamon.
  tab.type("Playhead", "420")
  expect (tab.attribute(css(".rider.batch-1"), "style") else "").contains("rgb(175, 115, 60)")
  expect tab.count(css(`.batch-1 ellipse[fill="#af733cff"]`)) > 0
}

test "choosing a tray follows that batch on the timeline" {
  tab = open_tab("/")
  tab.click("Río Claro")
  expect tab.texts(css(".follow[aria-pressed=true]")) == ["Río Claro"]
  expect (tab.attribute(css(".drum"), "points") else "").contains(" 300,238.74 ")
}

fn expect_followed(tab: BrowserTab, id: Int, name: Text) {
  expect tab.texts(css(".follow[aria-pressed=true]")) == [name]
  for part in [
    ".tray.followed",
    ".curve.followed",
    ".lane-heat .followed",
    ".lane-air .followed",
    ".phases:has(.handle)",
  ] {
    expect tab.count(css(part)) == 1 and tab.count(css("{part}.batch-{id}")) == 1
  }
}

test "the first batch is followed in place of one that's removed, until Undo brings that back" {
  tab = open_tab("/")
  remove_batch(tab, "La Loma")
  expect_followed(tab, 0, "Alto Sol")
  expect tab.texts(step_times)[2] == "3:29"
  tab.click("Undo")
  expect_followed(tab, 1, "La Loma")
  expect tab.texts(step_times)[2] == "4:02"
}
