// Whether the batches came out alike enough to be cupped side by side.
import ./batch { Name }
import ./color { darkest_drinkable }
import ./cue { moment }
import ./outcome { outcome }
import ./roast { Roast }

// Batches only match if their final colors, roast times and development percentages are this close.
const most_colors_apart = 3
const most_seconds_apart = 60
const most_shares_apart = 3

pub table Flaw | words: Str {
  burnt        | "burns"
  uncracked    | "never cracks"
  cut_off      | "is cut off"
}

// `spread` is the points of color between the lightest batch and the darkest.
pub type Verdict =
  | alone
  | alike(spread: Int)
  | different(spread: Int)
  | incomparable(batch: Name, flaw: Flaw)
  | different_times(seconds: Int)
  | different_shares(points: Int)

pub fn verdict(roasts: [Roast]) -> Verdict {
  claim match result {
    :alone => roasts.size == 1
    :different(points) => roasts.size != 1 and points == color_spread(roasts) and points > 3
    :incomparable(name, flaw) => roasts.size != 1
      and color_spread(roasts) <= 3
      and any i, roast in roasts {
        roast.batch.name == name
          and is_first_flaw(roast, flaw)
          and every earlier in roasts[..i] { is_sound(earlier) }
      }
    else => roasts.size != 1 and color_spread(roasts) <= 3
  }

  spec times = roasts.map(roast => roast.readings.size - 1)
  spec shares = roasts.map(roast => outcome(roast).development.percent)
  claim if result is :different_times(seconds) { is_spread(times, seconds) and seconds > 60 }
  claim if result is :different_shares(points) {
    are_within(times, 60) and is_spread(shares, points) and points > 3
  }

  claim if result is :alike(points) {
    points == color_spread(roasts) and are_within(times, 60) and are_within(shares, 3)
  }

  // The harm to rule out is a match, or any talk of timing, between batches that nobody could cup.
  claim if result is :alike(_) | :different_times(_) | :different_shares(_) {
    every roast in roasts { is_sound(roast) }
  }

  if roasts.size == 1 { return :alone }
  spread = color_spread(roasts)
  if spread > most_colors_apart { return :different(spread) }
  for roast in roasts {
    if flaw_of(roast) is some(flaw) { return :incomparable(roast.batch.name, flaw) }
  }

  seconds = spread_of(roasts.map(roast => roast.duration()))
  if seconds > most_seconds_apart { return :different_times(seconds) }
  points = spread_of(roasts.map(roast => outcome(roast).development.percent))
  if points > most_shares_apart { return :different_shares(points) }
  :alike(spread)
}

// The points of color between the lightest batch and the darkest.
fn color_spread(roasts: [Roast]) -> Int {
  claim every a in roasts {
    every b in roasts { final_color(a) - final_color(b) <= result }
  }

  claim roasts.is_empty() or any a in roasts {
    any b in roasts { final_color(a) - final_color(b) == result }
  }

  spread_of(roasts.map(roast => roast.at_drop().darkness))
}

fn spread_of(numbers: [Int]) -> Int { (numbers.max() else 0) - (numbers.min() else 0) }

fn flaw_of(roast: Roast) -> Flaw? {
  claim match result {
    some(flaw) => is_first_flaw(roast, flaw)
    none => is_sound(roast)
  }

  if roast.readings.any(reading => reading.darkness > darkest_drinkable) { return :burnt }
  if roast.log.first_crack is none { return :uncracked }
  if roast.is_cut_off() { return :cut_off }
  none
}

// The rest of this file says what a spread and a sound roast are, for the claims above.

spec fn final_color(roast: Roast) -> Int { roast.readings[roast.readings.size - 1].darkness }

spec fn are_within(numbers: [Int], most: Int) -> Bool {
  every a in numbers {
    every b in numbers { a - b <= most }
  }
}

spec fn is_spread(numbers: [Int], spread: Int) -> Bool {
  are_within(numbers, spread) and not are_within(numbers, spread - 1)
}

spec fn burns(roast: Roast) -> Bool { roast.readings.any(reading => reading.darkness > 95) }

spec fn cracks(roast: Roast) -> Bool {
  roast.readings.any(reading => reading.beans >= roast.log.crack_point)
}

spec fn is_dropped(roast: Roast) -> Bool {
  moment(roast.recipe.drop, roast.log.temperatures, roast.log.crack_point) is not none
}

spec fn is_sound(roast: Roast) -> Bool { not burns(roast) and cracks(roast) and is_dropped(roast) }

spec fn is_first_flaw(roast: Roast, flaw: Flaw) -> Bool {
  match flaw {
    :burnt => burns(roast)
    :uncracked => not burns(roast) and not cracks(roast)
    :cut_off => not burns(roast) and cracks(roast) and not is_dropped(roast)
  }
}
