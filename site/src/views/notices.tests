import json
import test_tabs { BrowserTab, css, open_blank_tab, open_tab }
import ../rules/examples { first_plan }
import ./actions { enter, load, open_stored, open_with }

with test_tabs

const notice = css(".unread")
const broken = `{"recipe":{"name":"Harvest 27"`

fn offered(tab: BrowserTab) -> List<u8> {
  tab.click("Download the saved text")
  tab.downloads().last()?.body else panic("a file was offered")
}

test "a saved plan that can't be read is offered as a file, even after an edit" {
  tab = open_stored("plan", broken)
  expect tab.value("Recipe name") == "House sample roast" and tab.count(notice) == 1
  expect tab.has_text(notice, "Your saved plan couldn't be read")
  tab.click("Add heat")
  expect tab.count(css(".lane .handle")) == 7 and offered(tab) == broken.bytes
}

test "a first visit has no notice, and nor does a plan that can be read" {
  expect open_tab("/", browser: "new").count(notice) == 0
  expect open_with(first_plan).count(notice) == 0
}

test "a plan that was saved before there were earlier ones still opens" {
  tab = open_stored(
    "plan",
    `{"recipe":{"name":"Harvest 26","preheat":210,"heat":90,"air":30,"keyframes":[{"id":0,"cue":`
      + `{"time":120},"control":"air","level":45,"glide":30}],"drop":{"crack":100}},"batches":`
      + `[{"id":2,"name":"Río Claro","grams":420,"moisture":125}]}`,
  )
  expect tab.value("Recipe name") == "Harvest 26" and tab.count(notice) == 0
  expect tab.is_visible("Step 1: Air to 45% at 2:00") and tab.texts(css(".follow")) == ["Río Claro"]
}

test "a notice that's saved keeps its form" {
  saved = `[{"slot":"plan","text":"lost","is_dismissed":false}]`
  expect open_stored("plan", "lost").stored(:local, "notices") == saved

  tab = open_tab("/", browser: "other")
  tab.store(:local, "notices", saved)
  tab.reload()
  expect offered(tab) == "lost".bytes
}

// These are empty, cut short, not JSON, of another shape, and out of range.
fn damaged_texts() -> List<Text> {
  [
    "",
    broken,
    " Río\r\n\t🫘 <b>\n",
    `{"version":2}`,
    json.encode(first_plan).replace("420", "9000"),
  ]
}

// This saves over both the plan and the list of earlier ones.
fn save_over(tab: BrowserTab) {
  enter(tab, "Recipe name", "Mine")
  load(tab, "Too gentle")
}

test "whatever can't be read, and whenever it comes, every tab offers it until it's dismissed" {
  set_time_limit(120s)
  (key, text, is_open) = (each("plan", "earlier"), each(damaged_texts()), each(false, true))
  tab = if is_open { open_tab("/") } else { open_stored(key, text) }
  if is_open { tab.store(:local, key, text) }
  expect offered(tab) == text.bytes

  other = open_tab("/")
  save_over(other)
  tab.reload()
  expect offered(tab) == text.bytes and offered(other) == text.bytes

  tab.click("Dismiss this notice")
  expect tab.count(notice) == 0 and other.count(notice) == 0
  tab.reload()
  expect tab.count(notice) == 0
}

test "a notice that's dismissed stays away, unless the damage comes again" {
  key = each("plan", "earlier")
  tab = open_stored(key, broken)
  tab.click("Dismiss this notice")
  tab.reload()
  expect tab.count(notice) == 0 and tab.stored(:local, key) == broken

  save_over(tab)
  tab.store(:local, key, broken)
  expect offered(tab) == broken.bytes
}

test "more damage doesn't take the place of a text that's still on offer" {
  tab = open_stored("plan", broken)
  tab.store(:local, "plan", "second")
  save_over(tab)
  for text in [broken, "second"] {
    tab.click(css(".unread:first-of-type button", text: "Download the saved text"))
    expect tab.downloads().last()?.text() == text
    tab.click(css(".unread:first-of-type [aria-label='Dismiss this notice']"))
  }

  expect tab.count(notice) == 0
}

test "the text is offered even if the browser has no room to copy it" {
  tab = open_blank_tab()
  tab.store(:local, "plan", broken)
  tab.set_storage_full(true)
  tab.visit("/")
  tab.click("Add heat")
  expect offered(tab) == broken.bytes
}

test "damage that the tab never heard of is offered when a recipe is loaded over it" {
  tab = open_tab("/")
  enter(tab, "Recipe name", "Mine")
  tab.store(:local, each("plan", "earlier"), broken, is_heard: false)
  load(tab, "Too gentle")
  expect offered(tab) == broken.bytes
}

test "the notice fits a phone" {
  tab = open_stored("plan", broken)
  tab.resize(320, 600)
  expect not tab.overflows_horizontally(css("html")) and not tab.overflows_horizontally(notice)
}

test "the keys still work once the notice has gone" {
  tab = open_stored("plan", broken)
  tab.press_in("Dismiss this notice", "enter")
  tab.press("h")
  expect tab.count(notice) == 0 and tab.count(css(".lane .handle")) == 7
}
