// The page may never hear that a drag was let go, so none may outlast a visit to another tab.
import test_tabs { BrowserTab, css, open_tab, wait }
import ./actions { lift_first_step, open_wide, point, roast_time }

with test_tabs

test "leaving the tab gives up a drag" {
  tab = open_wide()
  lift_first_step(tab, 199, 45)
  expect tab.is_visible("Step 1: Air to 45% at 3:19")
  tab.hide()
  tab.show()
  point(tab, ".lane-air", 317, 45)
  expect tab.is_visible("Step 1: Air to 45% at 2:00") and tab.is_disabled("Undo")
  expect roast_time(tab) == "9:36"
  tab.press("a")
  expect tab.count(css(".lane .handle")) == 7
}

test "leaving the tab ends a scrub" {
  tab = open_tab("/")
  chart = css(".chart")
  width = tab.bounding_box(chart).width
  tab.point_at(chart, width / 2.0, 20.0)
  tab.pointer_down()
  tab.hide()
  tab.show()
  tab.point_at(chart, width / 4.0, 20.0)
  expect tab.texts(css(".now")) == ["7:00"]
}

const plan_shown = css(".step :is(.what, .when), .results tbody tr, .ruler span")

// Moves the pointer down the page and to the right, over everything that can be dragged.
fn sweep(tab: BrowserTab, after_each: fn()) {
  for part in [".chart", ".lane-heat", ".lane-air", ".phases.batch-1", ".keyframes"] {
    box = tab.bounding_box(css(part))
    tab.point_at(css(part), box.width * 0.6, box.height * 0.8)
    after_each()
  }
}

test "whatever was being dragged, the page is saved and still once the tab has been left" {
  set_time_limit(120s)
  tab = open_tab("/")
  tab.resize(1500, 1200)
  saved = tab.texts(plan_shown)
  tab.hover(
    each(
      "Move step 1",
      "Move step 2",
      "Move step 7",
      css(".chart"),
      css(".steps li:nth-child(1) button:not(.summary)"),
    )
  )
  tab.pointer_down()
  if each(false, true) {
    sweep(tab, () => {})
  }

  tab.hide()
  tab.show()
  wait(1s)

  playhead = tab.value("Playhead")
  sweep(tab, () => {
    expect tab.texts(plan_shown) == saved and tab.value("Playhead") == playhead
  })

  // If the button was still down after all, letting go saves nothing.
  tab.pointer_up()
  expect tab.texts(plan_shown) == saved and tab.is_disabled("Undo")
}
