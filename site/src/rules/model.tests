// A slow, plain version of what the page reports of a batch, written from README.md. It takes the
// beans' temperatures and colors from a Roast, and shares nothing else with the rules.
import ./batch { Batch }
import ./cue { Cue }
import ./recipe { Recipe }
import ./roast { Roast }
import ./trims { Trims }

pub type Model { recipe: Recipe, batch: Batch, beans: List<Int>, colors: List<Int> }

pub fn Model.new(recipe: Recipe, batch: Batch) -> Model {
  readings = Roast(recipe, batch).readings
  Model {
    recipe,
    batch,
    beans: readings.map(reading => Int(reading.beans)),
    colors: readings.map(reading => Int(reading.darkness)),
  }
}

pub fn minutes(seconds: Int) -> Text { "{seconds / 60}:{seconds % 60 / 10}{seconds % 10}" }

fn cue_name(cue: Cue) -> Text {
  match cue {
    :time(second) => minutes(second)
    :temperature(degrees) => "{degrees} °C"
    :crack(delay) => if delay == 0 { "first crack" } else { "first crack + {minutes(delay)}" }
  }
}

pub fn Model.name(self) -> Text { @batch.name }

fn Model.end(self) -> Int { @beans.size - 1 }

fn Model.steps(self) -> List<Int> { List.filled_by(@recipe.keyframes.size + 1, step => step) }

fn Model.cue(self, step: Int) -> Cue { @recipe.keyframes.get(step)?.cue else @recipe.drop }

fn Model.comes_at(self, cue: Cue) -> Int? {
  cracks_at = 196_00 + 80 * (@batch.moisture - 110) / 10
  second: Int = match cue {
    :time(at) => at
    :temperature(degrees) => try @beans.find_where(it => it >= 100 * degrees)
    :crack(delay) => delay + (try @beans.find_where(it => it >= cracks_at))
  }

  if second > @end() { none } else { some(second) }
}

pub fn Model.fires_at(self, step: Int) -> Int? { @comes_at(@cue(step)) }

fn Model.passes(self, step: Int, other: Int) -> Bool {
  other < step and (@fires_at(step) else return false) < (@fires_at(other) else return false)
}

pub fn Model.is_out_of_order(self, step: Int) -> Bool {
  @steps().any(other => @passes(step, other) or @passes(other, step))
}

// The lengths of drying, browning and development, and then the roast time.
pub fn Model.lengths(self) -> List<Int> {
  yellow = @comes_at(:temperature(150)) else @end()
  crack = @comes_at(:crack(0)) else @end()
  [yellow, crack - yellow, @end() - crack, @end()]
}

// What's left of 100% once the share before first crack has been rounded, as the table does it.
pub fn Model.development_share(self) -> Int {
  crack = @comes_at(:crack(0)) else return 0
  100 - (100.0 * F64(crack) / F64(@end())).round().to_int_clamped(0, 100)
}

pub fn Model.is_cut_off(self) -> Bool { @comes_at(@recipe.drop) is none }

pub fn Model.final_color(self) -> Int { @colors[@end()] }

// Why the batch can't be compared with others, if it can't.
pub fn Model.failing(self) -> Text? {
  if @colors.any(color => color > 95) { return "{@batch.name} burns" }
  if @comes_at(:crack(0)) is none { return "{@batch.name} never cracks" }
  if @is_cut_off() { return "{@batch.name} is cut off" }
  none
}

// The trims that Fit should give another batch, when this one is followed. The pairs are listed in
// the order that ties go by, and the sort is stable.
pub fn Model.fit(self, other: Batch) -> Trims? {
  var clear = List<(Int, Trims)>()
  for points in 0..=30 {
    for degrees in 0..=40 by 5 {
      for (heat, drum) in Set.of([
        (-points, -degrees),
        (-points, degrees),
        (points, -degrees),
        (points, degrees),
      ]) {
        trial = Model(@recipe, Batch { ..other, trims: Trims { drum, heat } })
        if trial.report().is_empty() { clear.push((@distance_to(trial), trial.batch.trims)) }
      }
    }
  }

  clear.sorted_by(entry => entry.0).first()?.1
}

fn Model.distance_to(self, other: Model) -> Int {
  [0, 1, 2].sum(phase => (@lengths()[phase] - other.lengths()[phase]).abs())
    + 10 * (@final_color() - other.final_color()).abs()
}

// A sheet shows only multiples of `grain`, and waits for the next one.
fn shown_at(second: Int, grain: Int) -> Int {
  if second % grain == 0 { second } else { shown_at(second + 1, grain) }
}

// The times at the foot of the batch's sheet: first crack, the three phases and the roast time.
pub fn Model.sheet_ending(self, grain: Int) -> List<Text> {
  end = shown_at(@end(), grain)
  yellow = @comes_at(:temperature(150)).map(second => shown_at(second, grain)) else end
  crack = @comes_at(:crack(0)).map(second => shown_at(second, grain))
  [
    crack.map(minutes) else "Never",
    minutes(yellow),
    minutes((crack else end) - yellow),
    minutes(end - (crack else end)),
    if @is_cut_off() { "{minutes(end)}, cut off" } else { minutes(end) },
  ]
}

// The rows of the batch's sheet, found by going through the roast a second at a time.
pub fn Model.sheet(self, grain: Int) -> List<Text> {
  times = @steps().map(step => @fires_at(step))
  var rows = List<Text>()
  for second, beans in @beans {
    for step in @steps() {
      if times[step] == second {
        time = minutes(shown_at(second, grain))
        rows.push("{@order(step)} {time} {beans / 100}.{beans / 10 % 10} °C")
      }
    }
  }

  rows + @steps().filter(step => times[step] is none).map(step => "{@order(step)} Never fires –")
}

fn Model.order(self, step: Int) -> Text {
  start = "{step + 1} {cue_name(@cue(step))}"
  keyframe = @recipe.keyframes.get(step) else return "{start} Drop –"
  trim = if keyframe.control is :heat and keyframe.level > 0 { @batch.trims.heat } else { 0 }
  level = max(min(keyframe.level + trim, 100), 0)
  "{start} {keyframe.control.label} to {level}% {minutes(keyframe.glide)}"
}

pub type Trouble = unreached | out_of_order | wasted | stall | burnt

// A finding, with a line for each step that it lists.
pub data Entry { kind: Trouble, title: Text, steps: List<Text> = [] }

pub fn Model.report(self) -> List<Entry> {
  @unreached() + @jumps() + @wasted() + @stalls() + @burning()
}

fn Model.step_name(self, step: Int) -> Text {
  change = @recipe.keyframes.get(step).map(it => "{it.control.label} to {it.level}%") else "Drop"
  "Step {step + 1}: {change} at {cue_name(@cue(step))}"
}

fn Model.unreached(self) -> List<Entry> {
  has_cracked = @comes_at(:crack(0)) is not none
  awaited = @steps().map(step => match @cue(step) {
    :crack(_) if not has_cracked => Cue.crack(0)
    else => @cue(step)
  })

  var entries = List<Entry>()
  for milestone in Set.of([Cue.temperature(150), Cue.crack(0)] + awaited) {
    if @comes_at(milestone) is not none { continue }
    steps = @steps().filter(step => awaited[step] == milestone).map(step => @step_name(step))
    entries.push(Entry { kind: :unreached, title: "Never reaches {cue_name(milestone)}", steps })
  }

  entries
}

fn Model.jumps(self) -> List<Entry> {
  var entries = List<Entry>()
  for step in @steps() {
    passed = @steps().filter(other => @passes(step, other))
    if passed.is_empty() { continue }
    steps = passed.map(other => {
      time = minutes(@fires_at(other) else panic("a step that's passed fires"))
      suffix = if @cue(other) is :time(_) { "" } else { ", which comes at {time}" }
      @step_name(other) + suffix
    })

    entries.push(Entry { kind: :out_of_order, title: "Step {step + 1} fires out of order", steps })
  }

  entries
}

fn Model.wasted(self) -> List<Entry> {
  var entries = List<Entry>()
  for step, keyframe in @recipe.keyframes {
    second = @fires_at(step) else continue
    rivals = @steps().filter(
      other => other > step
        and @recipe.keyframes.get(other)?.control == keyframe.control
        and @fires_at(other) == second
    )
    if @comes_at(@recipe.drop) == second {
      entries.push(Entry { kind: :wasted, title: "Step {step + 1} fires with the drop" })
    } else if rivals.max() is some(lowest) {
      steps: List<Text> = [@step_name(lowest)]
      entries.push(Entry { kind: :wasted, title: "Step {step + 1} is overridden", steps })
    }
  }

  entries
}

fn Model.stalls(self) -> List<Entry> {
  slow = List
    .filled_by(max(@end() - 29, 0), start => start)
    .filter(start => @beans[start + 30] - @beans[start] < 100)
  starts = slow.filter(start => not slow.any(other => start - 60 <= other < start))
  lasts = slow.filter(start => not slow.any(other => start < other <= start + 60))
  List.filled_by(starts.size, i => Entry {
    kind: :stall,
    title: "Stalls from {minutes(starts[i])} to {minutes(lasts[i] + 30)}",
  })
}

fn Model.burning(self) -> List<Entry> {
  second = @colors.find_where(color => color > 95) else return []
  [Entry { kind: :burnt, title: "Burns at {minutes(second)}" }]
}
