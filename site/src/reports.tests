// Reads back all that the page reports of a plan, and compares it with a plain model.
import random
import test_tabs { BrowserTab, css }
import ./rules/batch { Batch }
import ./rules/cue { Cue }
import ./rules/examples { by_the_clock, first_plan, recipes }
import ./rules/findings { findings }
import ./rules/model { Entry, Model, minutes }
import ./rules/plan { Plan }
import ./rules/recipe { Keyframe, Recipe }
import ./rules/roast { Roast }
import ./rules/samples { heavy, light, recipe_of }
import ./rules/trims { Trims }
import ./views/actions { open_with }

with test_tabs

// The cues are round numbers near those of real recipes, so that steps often share a milestone, and
// fire in some batches but not in others.
fn draw_plan(seed: u64, keyframe_count: Int, batch_count: Int, has_trims: Bool = false) -> Plan {
  var chance = random.new(seed)
  var keyframes = List<Keyframe>()
  for id in 0..keyframe_count {
    keyframes.push(Keyframe {
      id,
      cue: draw_cue(edit chance, 0),
      control: if chance.below(3) == 0 { :air } else { :heat },
      level: [0, 40, 70, 100, 100][chance.below(5)],
      glide: 20 * chance.below(3),
    })
  }

  var batches = List<Batch>()
  for id in reverse 0..batch_count {
    (grams, moisture) = (100 + chance.below(501), 70 + chance.below(81))
    batches.push(Batch { id, name: "Lot {id}", grams, moisture })
  }

  drop = draw_cue(edit chance, 2)
  for edit batch in batches {
    if not has_trims { break }
    batch.trims = Trims { drum: 5 * chance.below(17) - 40, heat: chance.below(61) - 30 }
  }

  Plan { recipe: Recipe { ..first_plan.recipe, keyframes, drop }, batches }
}

fn draw_cue(edit chance: random.Rng, earliest: Int) -> Cue {
  notch = earliest + chance.below(9 - earliest)
  match chance.below(3) {
    0 => :time(150 * notch)
    1 => :temperature(90 + 20 * notch)
    else => :crack(20 * notch)
  }
}

fn expect_reports(plan: Plan) {
  tab = open_with(plan)
  tab.type(
    "Playhead",
    "{plan.batches.map(batch => Roast(plan.recipe, batch).duration()).max() else 0}",
  )
  models = plan.batches.map(batch => Model(plan.recipe, batch))
  for i, batch in plan.batches {
    expect_findings(tab, Roast(plan.recipe, batch), models[i].report())
    expect_row(tab, batch, models[i].lengths())
    expect_ending(tab, batch, models[i])
  }

  expect_steps(tab, plan, models)
  expect_verdict(tab, models)
  expect tab.count(css(".chart .stall"))
    == models.flat_map(model => model.report()).count(entry => entry.kind == :stall)

  tab.click("Roast sheets")
  for i, batch in plan.batches { expect_sheet(tab, batch, models[i], 1) }

  shares = tab.texts(css(".ending small"))
  tab.click("Round times to 5 seconds")
  for i, batch in plan.batches { expect_sheet(tab, batch, models[i], 5) }
  expect tab.texts(css(".ending small")) == shares

  // The browser would remember the tick for the test's next plan.
  tab.click("Round times to 5 seconds")
}

fn expect_sheet(tab: BrowserTab, batch: Batch, model: Model, grain: Int) {
  expect tab.texts(css("#sheet-{batch.id} tbody tr")) == model.sheet(grain)
  expect tab.texts(css("#sheet-{batch.id} .ending dd"))[..5]
      .map(fact => Text(if fact.ends_with("%") { fact.cut(' ').0 } else { fact }))
    == model.sheet_ending(grain)
  expect tab.texts(css("#sheet-{batch.id} li")) == model.report().map(entry => entry.title)
}

fn expect_findings(tab: BrowserTab, roast: Roast, report: List<Entry>) {
  id = roast.batch.id
  expect tab.texts(css("#findings-{id} :is(h4, li)"))
    == report.flat_map(entry => [entry.title] + entry.steps)
  expect tab.is_visible(css("#findings-{id} .clear")) == report.is_empty()
  expect tab.texts(css(".tray.batch-{id} .problems"))
    == if report.is_empty() { [] } else { ["{report.size}"] }

  // The rules' own tests say what these sentences should be.
  expect tab.texts(css("#findings-{id} h4 + p")) == findings(roast).map(finding => finding.detail)
}

fn expect_ending(tab: BrowserTab, batch: Batch, model: Model) {
  lengths = model.lengths()
  expect tab.count(css(".phases.batch-{batch.id} .phase")) == lengths[..3].count(it => it > 0)

  ending = if model.is_cut_off() { "Cut off" } else { "Dropped" }
  stage = tab.texts(css(".tray.batch-{batch.id} .stage"))[0]
  expect stage.starts_with(ending) and stage.ends_with(minutes(lengths[3]))
}

fn range_of(numbers: [Int]) -> Int { numbers.sorted()[numbers.size - 1] - numbers.sorted()[0] }

fn expect_verdict(tab: BrowserTab, models: [Model]) {
  colors = range_of(models.map(model => model.final_color()))
  seconds = range_of(models.map(model => model.lengths()[3]))
  shares = range_of(models.map(model => model.development_share()))
  failings = models.filter_map(model => model.failing())
  expected: Text = if models.size == 1 {
    "Add a batch to compare this one with."
  } else if colors > 3 {
    "The batches differ, with final colors {colors} points apart."
  } else if failings.first() is some(failing) {
    "The batches can't be compared: {failing}."
  } else if seconds > 60 {
    "The batches differ, with roast times {minutes(seconds)} apart."
  } else if shares > 3 {
    "The batches differ, with development shares {shares} points apart."
  } else {
    "The batches match, with final colors {colors.with_noun("point", "points")} apart."
  }

  expect tab.texts(css(".results .verdict")) == [expected]
}

fn expect_row(tab: BrowserTab, batch: Batch, lengths: [Int]) {
  cells = tab.texts(css(".results tr:has(.batch-{batch.id}) :is(th, td)"))
  expect cells[0] == batch.name
  expect cells[1..5].map(cell => Text(cell.cut(' ').0)) == lengths.map(minutes)

  percents =
    cells[1..4].map(cell => (cell.cut(' ').1?.strip_suffix("%") else "").to_int() else -999)
  expect percents.sum() == if lengths[3] == 0 { 0 } else { 100 }
  for i, percent in percents {
    expect (percent * lengths[3] - 100 * lengths[i]).abs() <= lengths[3]
  }
}

fn names_where(models: [Model], holds: fn(Model) -> Bool) -> Text {
  var names = models.filter(holds).map(model => model.name())
  last = names.pop() else ""
  if names.is_empty() { last } else { "{names.join(", ")} and {last}" }
}

fn expect_steps(tab: BrowserTab, plan: Plan, models: [Model]) {
  followed = models[plan.batches.find_where(batch => batch.id == 1) else 0]
  var expected: List<Text> = ["0:00"]
  for step in 0..=plan.recipe.keyframes.size {
    if models.any(model => model.fires_at(step) is none) {
      expected.push("Left waiting in {names_where(models, model => model.fires_at(step) is none)}")
    } else if models.any(model => model.is_out_of_order(step)) {
      expected.push("Out of order in {names_where(models, model => model.is_out_of_order(step))}")
    }

    expected.push(followed.fires_at(step).map(minutes) else "never")
  }

  expect tab.texts(css(".step :is(.badge, .when)")) == expected

  drop = plan.recipe.keyframes.size
  tab.click(css(".steps > .step:last-child .summary"))
  expect tab.texts(css(".firing-times b"))
    == models.map(model => model.fires_at(drop).map(minutes) else "never")
}

test "the page reports what the model does, for any plan" (
  seed: u64,
  keyframes: u8,
  batches: u8,
  has_trims: Bool,
) {
  set_time_limit(120s)
  expect_reports(draw_plan(seed, keyframes % 12, 1 + batches % 3, has_trims))
}

test "drawn plans with alike batches that fail, and with a wasted keyframe, are reported" {
  expect_reports(draw_plan(19, 9, 2))
  expect_reports(draw_plan(0, 1, 1))
}

test "the fullest plan is reported in full" {
  set_time_limit(120s)
  expect_reports(draw_plan(1, 50, 6, has_trims: each(false, true)))
}

test "each example is reported for the smallest batch and the largest" {
  set_time_limit(120s)
  batches = [
    Batch { id: 0, name: "Least", grams: 100, moisture: 70 },
    Batch { id: 1, name: "Small", grams: 100, moisture: 90 },
    Batch { id: 2, name: "Most", grams: 600, moisture: 150 },
  ]
  for recipe in recipes { expect_reports(Plan { recipe, batches }) }
}

test "a drop at the very start, the very end or just after first crack is reported" {
  set_time_limit(120s)
  plan = first_plan
  for drop in [Cue.time(0), :time(1200), :crack(1)] {
    expect_reports(Plan { ..plan, recipe: Recipe { ..plan.recipe, drop } })
  }
}

test "batches that are three points apart match, and four don't" {
  recipe = by_the_clock
  for (grams, spread) in [(320, 3), (326, 4)] {
    batches = [Batch { ..light, grams: 300 }, Batch { ..light, id: 1, grams }]
    colors = batches.map(batch => Model(recipe, batch).final_color())
    expect colors[0] - colors[1] == spread
    expect_reports(Plan { recipe, batches })
  }
}

// Few of the drawn plans have a second stall.
test "each of a batch's stalls is reported" {
  changes = [(100, 0), (300, 100), (450, 0), (650, 100)]
  recipe = recipe_of(changes.map(((at, level)) => (:time(at), :heat, level)), :crack(30))
  expect_reports(Plan { recipe, batches: [light, heavy] })

  tab = open_with(Plan { recipe, batches: [light] })
  expect tab.texts(css(".finding h4")) == ["Stalls from 4:09 to 5:29", "Stalls from 8:45 to 11:35"]
}
