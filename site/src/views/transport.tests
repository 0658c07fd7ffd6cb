import test_tabs { css, open_tab, wait }

with test_tabs

const now = css(".now")

test "the playhead moves at the chosen speed until it's paused" {
  tab = open_tab("/")
  tab.click("Back to the start")
  tab.type("Speed", "1×")
  tab.click("Play")
  wait(3500ms)
  tab.click("Pause")
  wait(5s)
  expect tab.texts(now) == ["0:03"]
}

test "play stops at the last drop, and then begins again from the start" {
  tab = open_tab("/")
  tab.type("Playhead", "750")
  tab.click("Play")
  wait(2s)
  expect tab.texts(now) == ["12:44"]
  tab.type("Speed", "1×")
  tab.click("Play")
  wait(500ms)
  expect tab.texts(now) == ["0:00"] and tab.is_visible("Pause")
}

test "dragging over the chart scrubs, and hovering doesn't" {
  tab = open_tab("/")
  chart = css(".chart")
  width = tab.bounding_box(chart).width
  tab.point_at(chart, width / 2.0, 20.0)
  tab.pointer_down()
  expect tab.texts(now) == ["7:00"]
  tab.point_at(chart, -30.0, 20.0)
  tab.pointer_up()
  tab.point_at(chart, width / 2.0, 20.0)
  expect tab.texts(now) == ["0:00"]
}

test "each speed plays that many seconds in one" {
  tab = open_tab("/")
  for (speed, time) in [("10×", "0:10"), ("30×", "0:30"), ("60×", "1:00")] {
    tab.click("Back to the start")
    tab.type("Speed", speed)
    tab.click("Play")
    wait(1010ms)
    tab.click("Pause")
    expect tab.texts(now) == [time]
  }
}
