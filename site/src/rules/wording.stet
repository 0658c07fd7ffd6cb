// How times, temperatures and steps are written on the page.
import ./cue { Cue, Hundredths }
import ./recipe { Keyframe, Recipe }

pub fn clock(seconds: Int) -> Text { "{seconds / 60}:{(seconds % 60).zero_pad(2)}" }

// This rounds down, so that beans are never shown at a milestone that they haven't reached.
pub fn degrees(temperature: Hundredths) -> Text { "{tenths(temperature.floor_div(10))} °C" }

pub fn tenths(count: Int) -> Text {
  "{if count < 0 { "−" } else { "" }}{count.abs() / 10}.{count.abs() % 10}"
}

pub fn signed(amount: Int) -> Text {
  if amount < 0 { "−{amount.abs()}" } else if amount > 0 { "+{amount}" } else { "0" }
}

pub fn signed_points(amount: Int) -> Text {
  "{signed(amount)} {if amount.abs() == 1 { "pt" } else { "pts" }}"
}

// Joins names as a sentence does.
pub fn listed(names: [Text]) -> Text {
  if names.size < 2 { return names.join("") }
  "{names[..names.size - 1].join(", ")} and {names[names.size - 1]}"
}

pub fn milestone(cue: Cue) -> Text {
  match cue {
    :time(second) => clock(second)
    :temperature(threshold) => "{threshold} °C"
    :crack(0) => "first crack"
    :crack(delay) => "first crack + {clock(delay)}"
  }
}

pub fn change(keyframe: Keyframe) -> Text { "{keyframe.control.label} to {keyframe.level}%" }

pub fn step(recipe: Recipe, position: Size) -> Text {
  keyframe = recipe.keyframes.get(position) else return "Drop at {milestone(recipe.drop)}"
  "{change(keyframe)} at {milestone(keyframe.cue)}"
}

expect [0, 65, 1200].map(clock) == ["0:00", "1:05", "20:00"]
expect degrees(149_99) == "149.9 °C" and tenths(-4) == "−0.4"
expect [-20, 0, 5].map(signed) == ["−20", "0", "+5"]
expect listed(["A"]) == "A" and listed(["A", "B", "C"]) == "A, B and C"
expect milestone(:crack(0)) == "first crack" and milestone(:crack(90)) == "first crack + 1:30"
