// Finds the trims that make one batch roast most like another.
import ./batch { Batch }
import ./findings { findings }
import ./outcome { Outcome, outcome }
import ./roast { Roast }
import ./trims { DrumTrim, HeatTrim, Trims }

const seconds_for_a_point_of_color = 10

// Of two pairs of trims, the one with the lower rank is taken.
type Rank = (Int, Int, Int, Int, Int)

// Tries every pair, since a finding can come and go between one pair and the next.
pub fn closest_trims(target: Roast, batch: Batch) -> Trims? {
  claim is_closest(result, target, batch)

  goal = outcome(target)
  var best: (Trims, Rank)? = none
  for fives in -8..=8 {
    for heat in -30..=30 {
      trims = Trims { drum: 5 * fives, heat }
      roast = Roast(target.recipe, Batch { ..batch, trims })
      rank: Rank = (distance(outcome(roast), goal), heat.abs(), trims.drum.abs(), heat, trims.drum)
      if best is some((_, lowest)) and lowest < rank { continue }
      if findings(roast).is_empty() { best = (trims, rank) }
    }
  }

  best?.0
}

fn distance(a: Outcome, b: Outcome) -> Int {
  (a.drying.seconds - b.drying.seconds).abs()
    + (a.browning.seconds - b.browning.seconds).abs()
    + (a.development.seconds - b.development.seconds).abs()
    + seconds_for_a_point_of_color * (a.darkness - b.darkness).abs()
}

// The rest of this file says which trims are the closest, for the claims of Fit.

// They give the all-clear, and beat every other pair that does. There are none if no pair does.
pub spec fn is_closest(found: Trims?, target: Roast, batch: Batch) -> Bool {
  (if found is some(trims) { is_clear(target, batch, trims) }) and every other: Trims {
    if is_clear(target, batch, other) {
      found is some(trims) and (trims == other or beats(target, batch, trims, other))
    }
  }
}

spec fn is_clear(target: Roast, batch: Batch, trims: Trims) -> Bool {
  findings(Roast(target.recipe, Batch { ..batch, trims })).is_empty()
}

spec fn beats(target: Roast, batch: Batch, a: Trims, b: Trims) -> Bool {
  (gap_a, gap_b) = (gap(target, batch, a), gap(target, batch, b))
  if gap_a != gap_b { return gap_a < gap_b }
  if a.heat.abs() != b.heat.abs() { return a.heat.abs() < b.heat.abs() }
  if a.drum.abs() != b.drum.abs() { return a.drum.abs() < b.drum.abs() }
  if a.heat != b.heat { a.heat < b.heat } else { a.drum < b.drum }
}

spec fn gap(target: Roast, batch: Batch, trims: Trims) -> Int {
  (row, goal) = (outcome(Roast(target.recipe, Batch { ..batch, trims })), outcome(target))
  10 * (row.darkness - goal.darkness).abs()
    + (row.drying.seconds - goal.drying.seconds).abs()
    + (row.browning.seconds - goal.browning.seconds).abs()
    + (row.development.seconds - goal.development.seconds).abs()
}
