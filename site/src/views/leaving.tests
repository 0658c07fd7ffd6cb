// The page may never hear that a drag was let go, so none may outlast a visit to another tab.
import test_tabs { BrowserTab, css, open_tab, wait }

with test_tabs

const plan_shown = css(".step :is(.what, .when), .results tbody tr, .ruler span")

// Moves the pointer down the page and to the right, over everything that can be dragged.
fn sweep(tab: BrowserTab, after_each: fn()) {
  for part in [".chart", ".lane-heat", ".lane-air", ".phases.batch-1", ".keyframes"] {
    box = tab.bounding_box(css(part))
    tab.point_at(css(part), box.width * 0.6, box.height * 0.8)
    after_each()
  }
}

test "whatever was being dragged, the page is saved and still once the tab has been left" {
  set_time_limit(120s)
  tab = open_tab("/")
  tab.resize(1500, 1200)
  saved = tab.texts(plan_shown)
  tab.hover(
    each(
      "Move step 1",
      "Move step 2",
      "Move step 7",
      css(".chart"),
      css(".steps li:nth-child(1) button:not(.summary)"),
    )
  )
  tab.pointer_down()
  if each(false, true) {
    sweep(tab, () => {})
  }

  tab.hide()
  tab.show()
  wait(1s)

  playhead = tab.value("Playhead")
  sweep(tab, () => {
    expect tab.texts(plan_shown) == saved and tab.value("Playhead") == playhead
  })

  // If the button was still down after all, letting go saves nothing.
  tab.pointer_up()
  expect tab.texts(plan_shown) == saved and tab.is_disabled("Undo")
}
