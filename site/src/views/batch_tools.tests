import json
import test_tabs { BrowserTab, css, open_tab, wait }
import ../rules/batch { Batch }
import ../rules/examples { first_plan }
import ../rules/plan { Plan }
import ../rules/recipe { Control, Keyframe, Recipe }
import ./actions {
  bring_back, enter, fit_to, load, open_file, open_with, remove_batch, shown_trims, trim,
}

with test_tabs

const house_trims: List<Text> = ["Drum −20 °C, Heat −5 pts", "", "Drum +20 °C, Heat +15 pts"]
const roast_times = css(".results td:nth-child(5)")

fn status(tab: BrowserTab) -> Text { tab.texts(css("#fit-status")).join("") }

test "Fit trims the others to roast like the followed batch, as one step for Undo" {
  tab = open_tab("/")
  fit_to(tab, "La Loma")
  expect shown_trims(tab) == house_trims and tab.is_visible("Fitted the others to La Loma.")
  expect tab.texts(css(".results td:nth-child(-n+4):not(:first-child)"))
      .map(it => Text(it.cut(' ').0))
    == ["4:03", "3:28", "1:40", "4:02", "3:54", "1:40", "4:04", "3:55", "1:40"]
  expect tab.texts(roast_times) == ["9:11", "9:36", "9:39"]
  expect tab.texts(css(".results td:last-child")) == ["Light 71", "Light 72", "Light 73"]
  expect tab.count(css(".finding.clear")) == 3
  expect tab.texts(css(".results .verdict"))
    == ["The batches match, with final colors 2 points apart."]

  fit_to(tab, "La Loma")
  expect shown_trims(tab) == house_trims
  tab.click("Undo")
  expect shown_trims(tab) == ["", "", ""] and tab.is_disabled("Undo")
}

test "Fit is unavailable, and says why, while the followed batch has a finding or is alone" {
  tab = open_tab("/")
  tab.click("Alto Sol")
  expect tab.is_disabled("Fit the others to Alto Sol")
  expect status(tab) == "Alto Sol has a finding. Mend that first, or follow another batch."

  tab.click("La Loma")
  remove_batch(tab, "Alto Sol")
  expect tab.is_enabled("Fit the others to La Loma") and status(tab) == ""
  remove_batch(tab, "Río Claro")
  expect tab.is_disabled("Fit the others to La Loma")
  expect status(tab) == "There's no other batch to fit."
}

test "Fit goes by the followed batch and the recipe as they are, and later edits don't refit" {
  tab = open_tab("/")
  load(tab, "By the beans")
  tab.click("Río Claro")
  fit_to(tab, "Río Claro")
  expect shown_trims(tab) == ["Drum −35 °C, Heat −17 pts", "Drum −15 °C, Heat −11 pts", ""]
  expect tab.texts(roast_times) == ["11:19", "11:24", "11:29"]

  tab.click("Undo")
  tab.click("La Loma")
  tab.click("Charge")
  enter(tab, "Preheat", "250")
  fit_to(tab, "La Loma")
  fitted = shown_trims(tab)
  expect fitted[2] == "Heat +17 pts"

  enter(tab, "Preheat", "200")
  wait(5s)
  expect shown_trims(tab) == fitted
}

test "a batch that no trims give the all-clear keeps its own, and is named until the plan changes" {
  tab = open_tab("/")
  load(tab, "By the clock")
  tab.click("Edit Río Claro")
  for (field, text) in [("Weight", "600"), ("Moisture", "15"), ("Heat trim", "+10")] {
    enter(tab, field, text)
  }

  tab.press("escape")
  fit_to(tab, "La Loma")
  expect shown_trims(tab) == ["Drum −15 °C, Heat −9 pts", "", "Heat +10 pts"]
  expect tab.texts(css("#findings-2 h4")).has("Never reaches first crack")
  expect not tab.is_visible("Fitted the others to La Loma.")

  wait(1m)
  expect status(tab) == "Río Claro couldn't be fitted, since no trims give the all-clear."
  trim(tab, "Río Claro", 5, 10)
  expect status(tab) == ""
}

test "fitted trims come back after a reload, from Earlier and from a download" {
  tab = open_tab("/")
  fit_to(tab, "La Loma")
  tab.click("Download")
  file = tab.downloads()[0]
  tab.reload()
  expect shown_trims(tab) == house_trims

  load(tab, "By the clock")
  expect shown_trims(tab) == ["", "", ""]
  bring_back(tab, "House sample roast")
  expect shown_trims(tab) == house_trims

  load(tab, "By the clock")
  open_file(tab, file.name, file.body)
  expect shown_trims(tab) == house_trims
}

type Meddling = here | other_tab | unheard

test "a change that's made during a fit is kept, and the fit is given up" {
  (tab, other) = (open_tab("/"), open_tab("/"))
  tab.click("Fit the others to La Loma")
  expect status(tab) == "Fitting…"
  match each(Meddling.all) {
    :here => tab.press_in("Move step 6", "delete")
    :other_tab => other.press_in("Move step 6", "delete")
    :unheard => {
      var plan = first_plan
      _ = plan.recipe.keyframes.pop()
      tab.store(:local, "plan", json.encode(plan), is_heard: false)
    }
  }

  wait(100ms)
  expect tab.is_visible("The plan changed during the fit, so nothing was fitted.")
  expect shown_trims(tab) == ["", "", ""] and tab.count(css(".lane .handle")) == 5
}

test "the page says that it's fitting six batches to the fullest recipe, and goes on meanwhile" {
  set_time_limit(5m)
  keyframes = List.filled_by(50, id => {
    (control, level) = if id % 2 == 0 { (Control.heat, 60 + id / 4) } else { (Control.air, 30) }
    Keyframe { id, cue: :time(20 + 23 * id), control, level, glide: 20 }
  })

  plan = Plan {
    recipe: Recipe { ..first_plan.recipe, preheat: 150, heat: 70, keyframes, drop: :time(1200) },
    batches: List.filled_by(6, id => Batch {
      id,
      name: "Lot {id}",
      grams: 520 - 20 * id,
      moisture: 110,
    }),
  }

  tab = open_with(plan)
  tab.click("Fit the others to Lot 1")
  tab.click("Lot 2")
  expect status(tab) == "Fitting…"
    and tab.attribute("Fit the others to Lot 2", "aria-busy") == "true"

  wait(100ms)
  expect tab.is_visible("Fitted the others to Lot 1.") and tab.count(css(".finding.clear")) == 6
  expect shown_trims(tab).map(trims => trims.is_empty())
    == [false, true, false, false, false, false]
}
