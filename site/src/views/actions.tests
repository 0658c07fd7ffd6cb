// Things that a person does or reads on the page, for the tests that share them.
import json
import test_tabs { BrowserTab, css, open_blank_tab, open_tab, wait }
import ../rules/plan { Plan }

// Opens the page in a browser that has this text saved under this key.
pub fn open_stored(key: Str, text: Str) -> BrowserTab {
  tab = open_blank_tab()
  tab.store(:local, key, text)
  tab.visit("/")
  tab
}

pub fn open_with(plan: Plan) -> BrowserTab { open_stored("plan", json.encode(plan)) }

pub fn open_wide() -> BrowserTab {
  tab = open_tab("/")
  tab.resize(1500, 1000)
  tab
}

pub fn load(tab: BrowserTab, recipe: Str) {
  tab.click("Recipes")
  tab.click(recipe)
}

pub fn bring_back(tab: BrowserTab, name: Str) {
  tab.click("Recipes")
  tab.click(css("[aria-label=Earlier] .kept-name", text: name))
}

pub fn open_file(tab: BrowserTab, name: Str, contents: [u8]) {
  tab.add_file(name, "application/json", contents)
  tab.type(css("input[type=file]"), name)
}

pub fn enter(tab: BrowserTab, field: Str, text: Str) {
  tab.type(field, text)
  tab.press("enter")
}

pub fn add_at(tab: BrowserTab, second: Int, button: Str) {
  tab.type("Playhead", "{second}")
  tab.click(button)
}

pub fn remove_batch(tab: BrowserTab, name: Str) {
  tab.click("Edit {name}")
  tab.click("Remove this batch")
}

pub fn trim(tab: BrowserTab, batch: Str, drum: Int, heat: Int) {
  tab.click("Edit {batch}")
  enter(tab, "Drum trim", "{drum}")
  enter(tab, "Heat trim", "{heat}")
  tab.press("escape")
}

// What each batch's card says of its trims.
pub fn shown_trims(tab: BrowserTab) -> List<Text> {
  List.filled_by(
    tab.count(css(".tray")),
    i => tab.texts(css(".tray:nth-of-type({i + 1}) .trims .badge")).join(", "),
  )
}

pub fn fit_to(tab: BrowserTab, batch: Str) {
  tab.click("Fit the others to {batch}")
  wait(100ms)
}

// Points at a second and a level in a lane, whose axis is 14 minutes long.
pub fn point(tab: BrowserTab, lane: Str, second: Int, level: Int) {
  box = tab.bounding_box(css(lane))
  tab.point_at(css(lane), box.width * F64(second) / 840.0, box.height * F64(100 - level) / 100.0)
}

pub fn lift_first_step(tab: BrowserTab, second: Int, level: Int) {
  point(tab, ".lane-air", 120, 45)
  tab.pointer_down()
  point(tab, ".lane-air", 140, 45)
  point(tab, ".lane-air", second, level)
}

// La Loma's, as the results have it.
pub fn roast_time(tab: BrowserTab) -> Text {
  tab.texts(css(".results tr:has(.batch-1) :is(th, td)"))[4]
}

// The time in each row of the recipe, beginning with the charge.
pub const step_times = css(".step .when")

pub const step_cues = css(".step:has(.summary[aria-label^=Step]) small")

pub fn has_style(tab: BrowserTab, target: Str, style: Str) -> Bool {
  (tab.attribute(target, "style") else "").contains(style)
}
