// Whether the batches came out alike enough to be cupped side by side.
import ./cue { moment }
import ./outcome { are_alike, color_spread }
import ./roast { Roast }

// `spread` is the points of color between the lightest batch and the darkest.
pub type Verdict = alone | alike(spread: Int) | different(spread: Int)

pub fn verdict(roasts: [Roast]) -> Verdict {
  // The harm to rule out is a match between batches that nobody could cup.
  claim if result is :alike(_) {
    every roast in roasts { is_sound(roast) }
  }

  if roasts.size == 1 { return :alone }
  spread = color_spread(roasts)
  if are_alike(spread) { :alike(spread) } else { :different(spread) }
}

// The beans never burn, they crack, and the drop's milestone comes.
spec fn is_sound(roast: Roast) -> Bool {
  log = roast.log
  roast.readings.all(reading => reading.darkness <= 95)
    and roast.readings.any(reading => reading.beans >= log.crack_point)
    and moment(roast.recipe.drop, log.temperatures, log.crack_point) is not none
}
