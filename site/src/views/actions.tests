// Things that a person does on the page, for the tests that share them.
import json
import test_tabs { BrowserTab, css, open_blank_tab, wait }
import ../rules/plan { Plan }

// Opens the page in a browser that has this text saved under this key.
pub fn open_stored(key: Str, text: Str) -> BrowserTab {
  tab = open_blank_tab()
  tab.store(:local, key, text)
  tab.visit("/")
  tab
}

pub fn open_with(plan: Plan) -> BrowserTab { open_stored("plan", json.encode(plan)) }

pub fn load(tab: BrowserTab, recipe: Str) {
  tab.click("Recipes")
  tab.click(recipe)
}

pub fn bring_back(tab: BrowserTab, name: Str) {
  tab.click("Recipes")
  tab.click(css("[aria-label=Earlier] .kept-name", text: name))
}

pub fn open_file(tab: BrowserTab, name: Str, contents: [u8]) {
  tab.add_file(name, "application/json", contents)
  tab.type(css("input[type=file]"), name)
}

pub fn enter(tab: BrowserTab, field: Str, text: Str) {
  tab.type(field, text)
  tab.press("enter")
}

pub fn remove_batch(tab: BrowserTab, name: Str) {
  tab.click("Edit {name}")
  tab.click("Remove this batch")
}

pub fn trim(tab: BrowserTab, batch: Str, drum: Int, heat: Int) {
  tab.click("Edit {batch}")
  enter(tab, "Drum trim", "{drum}")
  enter(tab, "Heat trim", "{heat}")
  tab.press("escape")
}

// What each batch's card says of its trims.
pub fn shown_trims(tab: BrowserTab) -> List<Text> {
  List.filled_by(
    tab.count(css(".tray")),
    i => tab.texts(css(".tray:nth-of-type({i + 1}) .trims .badge")).join(", "),
  )
}

pub fn fit_to(tab: BrowserTab, batch: Str) {
  tab.click("Fit the others to {batch}")
  wait(100ms)
}
