// Whether the batches came out alike enough to be cupped side by side.
import ./batch { Name }
import ./color { darkest_drinkable }
import ./cue { moment }
import ./outcome { are_alike, color_spread }
import ./roast { Roast }

pub table Flaw | words: Str {
  burnt        | "burns"
  uncracked    | "never cracks"
  cut_off      | "is cut off"
}

// `spread` is the points of color between the lightest batch and the darkest.
pub type Verdict =
  | alone
  | alike(spread: Int)
  | different(spread: Int)
  | incomparable(batch: Name, flaw: Flaw)

pub fn verdict(roasts: [Roast]) -> Verdict {
  claim match result {
    :alone => roasts.size == 1
    :different(points) => roasts.size != 1 and points == color_spread(roasts) and points > 3
    :alike(points) => roasts.size != 1 and points == color_spread(roasts) and points <= 3
    :incomparable(name, flaw) => roasts.size != 1
      and color_spread(roasts) <= 3
      and any i, roast in roasts {
        roast.batch.name == name
          and is_first_flaw(roast, flaw)
          and every earlier in roasts[..i] { is_sound(earlier) }
      }
  }

  // The harm to rule out is a match between batches that nobody could cup.
  claim if result is :alike(_) {
    every roast in roasts { is_sound(roast) }
  }

  if roasts.size == 1 { return :alone }
  spread = color_spread(roasts)
  if not are_alike(spread) { return :different(spread) }
  for roast in roasts {
    if flaw_of(roast) is some(flaw) { return :incomparable(roast.batch.name, flaw) }
  }

  :alike(spread)
}

fn flaw_of(roast: Roast) -> Flaw? {
  if roast.readings.any(reading => reading.darkness > darkest_drinkable) { return :burnt }
  if roast.log.first_crack is none { return :uncracked }
  if roast.is_cut_off() { return :cut_off }
  none
}

// The rest of this file says what a sound roast is, for the claims of `verdict`.

spec fn burns(roast: Roast) -> Bool { roast.readings.any(reading => reading.darkness > 95) }

spec fn cracks(roast: Roast) -> Bool {
  roast.readings.any(reading => reading.beans >= roast.log.crack_point)
}

spec fn is_dropped(roast: Roast) -> Bool {
  moment(roast.recipe.drop, roast.log.temperatures, roast.log.crack_point) is not none
}

spec fn is_sound(roast: Roast) -> Bool { not burns(roast) and cracks(roast) and is_dropped(roast) }

spec fn is_first_flaw(roast: Roast, flaw: Flaw) -> Bool {
  match flaw {
    :burnt => burns(roast)
    :uncracked => not burns(roast) and not cracks(roast)
    :cut_off => not burns(roast) and cracks(roast) and not is_dropped(roast)
  }
}
