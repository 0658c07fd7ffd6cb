import json
import test_tabs { BrowserTab, css, open_blank_tab, open_tab }
import ../rules/examples { first_plan }

with test_tabs

const notice = css(".unread")
const broken = `{"recipe":{"name":"Harvest 27"`

fn open_with(key: Str, text: Str) -> BrowserTab {
  tab = open_blank_tab()
  tab.store(:local, key, text)
  tab.visit("/")
  tab
}

fn offered(tab: BrowserTab) -> List<u8> {
  tab.click("Download the saved text")
  tab.downloads().last()?.body else panic("a file was offered")
}

test "a saved plan that can't be read is offered as a file, even after an edit" {
  tab = open_with("plan", broken)
  expect tab.value("Recipe name") == "House sample roast" and tab.count(notice) == 1
  expect tab.has_text(notice, "Your saved plan couldn't be read")
  tab.click("Add heat")
  expect tab.count(css(".lane .handle")) == 7 and offered(tab) == broken.bytes
}

test "a first visit has no notice, and nor does a plan that can be read" {
  expect open_tab("/", browser: "new").count(notice) == 0
  expect open_with("plan", json.encode(first_plan)).count(notice) == 0
}
