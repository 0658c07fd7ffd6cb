// The figures in the page's tests were worked out by a separate program with the same heat model.
import test_tabs { css, open_tab }
import ./actions { has_style, load }

with test_tabs

test "each batch's curve runs from the room's temperature to its drop" {
  tab = open_tab("/")
  for id, (midway, end) in [
    ("177.5", "477,208.09"), ("164.96", "576,203.84"), ("151", "764,201.52"),
  ] {
    curve = tab.attribute(css(".curve.batch-{id}"), "points") else ""
    expect curve.starts_with("0,20 ") and curve.contains(" 300,{midway} ") and curve.ends_with(end)
  }
}

test "the drum and the rate of rise are those of the followed batch" {
  tab = open_tab("/")
  expect (tab.attribute(css(".drum"), "points") else "").contains(" 300,250.39 ")

  // That's 14.38 °C a minute, on a scale of five to one.
  expect (tab.attribute(css(".rise"), "points") else "").contains(" 300,71.9 ")
}

test "first cracks and stalls are marked where they happen" {
  tab = open_tab("/")

  // The axis is 14 minutes long, and La Loma cracks at 7:56.
  expect (tab.attribute(css(".crack.batch-1"), "style") else "").contains("left: 56.667%")
  stall = tab.attribute(css(".stall"), "points") else ""
  expect stall.starts_with("712,") and stall.ends_with("764,201.52")
}

test "the playhead, the guides and the marks agree with the axes" {
  // The chart is 840 seconds wide and 280 °C high.
  tab = open_tab("/")
  tab.type("Playhead", "420")
  expect has_style(tab, css(".playhead"), "left: 50%")
  expect has_style(tab, css(".rider.batch-2"), "bottom: 61.25%")  // That's 171.5 °C.
  expect has_style(tab, css(".guide", text: "First crack"), "bottom: 70%")
  expect has_style(tab, css(".guide", text: "Yellow"), "bottom: 53.571%")

  tab.click("Move step 4")
  expect has_style(tab, css(".firing.batch-2"), "left: 57.738%")  // That's 8:05.
}

test "the guide, the colors and the keyframes change with the followed batch" {
  // Alto Sol cracks at 194.8 °C, and its step 4 fires at 5:11. It ends at 72, and Río Claro at 73.
  tab = open_tab("/")
  tab.click("Alto Sol")
  expect has_style(tab, css(".guide", text: "First crack"), "bottom: 69.571%")
  expect has_style(tab, "Move step 4", "left: 37.024%")
  expect tab.attribute(css("stop:last-child"), "stop-color") == "#794726ff"
  tab.click("Río Claro")
  expect tab.attribute(css("stop:last-child"), "stop-color") == "#764525ff"
}

test "each label on an axis is where its value is" {
  tab = open_tab("/")
  expect has_style(tab, css(".ruler span", text: "6:00"), "left: 42.857%")
  expect has_style(tab, css(".scale", text: "200 °C"), "bottom: 71.429%")
  expect has_style(tab, css(".scale.right", text: "20 °C/min"), "bottom: 35.714%")
  expect has_style(tab, css(".scale.right", text: "50 °C/min"), "bottom: 89.286%")
  expect tab.texts(css(".scale.right")) == [10, 20, 30, 40, 50].map(rise => "{rise} °C/min")
}

test "the chart grows to hold a drum that's left at full heat" {
  tab = open_tab("/")
  load(tab, "New recipe")
  tab.click("Charge")
  tab.type("First heat slider", "100")

  drum = (tab.attribute(css(".drum"), "points") else "").words().list()
  peak = drum.filter_map(point => point.cut(',').1?.to_float()).max() else 0.0
  height =
    (tab.attribute(css(".chart .plot"), "viewBox") else "").words().list()[3].to_float() else 0.0
  expect 280.0 < peak < height
}

test "on a phone, the guides' labels are clear of every curve, and inside the panel" {
  tab = open_tab("/")
  load(tab, each("House sample roast", "By the clock", "Too gentle"))
  tab.click("Río Claro")
  for width in [320, 390, 550] {
    tab.resize(width, 800)
    panel = tab.bounding_box(css(".timeline"))
    (curves, labels) = (
      tab.bounding_boxes(css(".chart polyline:not(.stall)")),
      tab.bounding_boxes(css(".guide span")),
    )
    expect labels.size == 2 and not labels[0].overlaps(labels[1])
    for label in labels {
      expect curves.all(curve => not curve.overlaps(label))
      expect label.x + label.width <= panel.x + panel.width
    }
  }
}
