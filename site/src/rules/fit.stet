// Finds the trims that make the other batches roast most like one of them.
import ./batch { Batch, Name }
import ./findings { findings }
import ./outcome { Outcome, outcome }
import ./plan { Plan }
import ./roast { Roast }
import ./trims { Trims }

const seconds_for_a_point_of_color = 10

pub type Obstacle = no_others | has_findings

// `unfitted` names the batches that no trims give the all-clear.
pub data Fit { plan: Plan, unfitted: List<Name> }

// Why the plan's other batches can't be fitted to this roast, if they can't.
pub fn obstacle(plan: Plan, target: Roast) -> Obstacle? {
  claim (result is none) == (plan.batches.size > 1 and findings(target).is_empty())

  if plan.batches.size == 1 { return :no_others }
  if findings(target).is_empty() { none } else { some(:has_findings) }
}

pub fn fit_others(plan: Plan, target: Roast) -> Fit {
  require target.recipe == plan.recipe

  // Nothing changes but the other batches' trims.
  spec after = result.plan.batches
  claim result.plan.recipe == plan.recipe and after.size == plan.batches.size
  claim every i, batch in plan.batches {
    after[i] == Batch { ..batch, trims: after[i].trims }
      and (batch.id != target.batch.id or after[i] == batch)
  }

  // Each of those gets the closest trims, or else has none to get, keeps its own and is named.
  claim every i, batch in plan.batches {
    batch.id == target.batch.id
      or is_closest(after[i].trims, target, batch)
      or (is_closest(none, target, batch) and after[i] == batch and result.unfitted.has(batch.name))
  }

  claim every name in result.unfitted {
    any batch in plan.batches {
      batch.name == name and batch.id != target.batch.id and is_closest(none, target, batch)
    }
  }

  // The harm to rule out is a batch that's passed off as fitted, and has a finding.
  claim every batch in after {
    batch.id == target.batch.id
      or result.unfitted.has(batch.name)
      or findings(Roast(plan.recipe, batch)).is_empty()
  }

  var batches = plan.batches, unfitted = List<Name>()
  for edit batch in batches {
    if batch.id == target.batch.id { continue }
    match closest_trims(target, batch) {
      some(trims) => batch.trims = trims
      none => unfitted.push(batch.name)
    }
  }

  Fit { plan: Plan { ..plan, batches }, unfitted }
}

// Of two pairs of trims, the one with the lower rank is taken.
type Rank = (Int, Int, Int, Int, Int)

// Tries every pair, since a finding can come and go between one pair and the next.
fn closest_trims(target: Roast, batch: Batch) -> Trims? {
  claim is_closest(result, target, batch)

  var best: (Trims, Rank)? = none
  for fives in -8..=8 {
    invariant leads(best, target, batch, 5 * fives, -30)

    for heat in -30..=30 {
      invariant leads(best, target, batch, 5 * fives, heat)

      trims = Trims { drum: 5 * fives, heat }
      rank = rank_of(target, batch, trims) else continue
      if best is some((_, lowest)) and lowest < rank { continue }
      best = (trims, rank)
    }
  }

  best?.0
}

// It's none if the batch has a finding with these trims.
fn rank_of(target: Roast, batch: Batch, trims: Trims) -> Rank? {
  claim (result is not none) == is_clear(target, batch, trims)
  claim if result is some(rank) { rank.0 == gap(target, batch, trims) }

  roast = Roast(target.recipe, Batch { ..batch, trims })
  if not findings(roast).is_empty() { return none }
  (
    distance(outcome(roast), outcome(target)),
    trims.heat.abs(),
    trims.drum.abs(),
    trims.heat,
    trims.drum,
  )
}

fn distance(a: Outcome, b: Outcome) -> Int {
  (a.drying.seconds - b.drying.seconds).abs()
    + (a.browning.seconds - b.browning.seconds).abs()
    + (a.development.seconds - b.development.seconds).abs()
    + seconds_for_a_point_of_color * (a.darkness - b.darkness).abs()
}

// The rest of this file says which trims are the closest, for the claims of Fit.

// They give the all-clear, and beat every other pair that does. There are none if no pair does.
spec fn is_closest(found: Trims?, target: Roast, batch: Batch) -> Bool {
  (if found is some(trims) { is_clear(target, batch, trims) }) and every other: Trims {
    if is_clear(target, batch, other) {
      found is some(trims) and (trims == other or beats(target, batch, trims, other))
    }
  }
}

// Whether `best` is the closest of the pairs that are tried before this one.
spec fn leads(best: (Trims, Rank)?, target: Roast, batch: Batch, drum: Int, heat: Int) -> Bool {
  (if best is some((trims, rank)) {
    is_clear(target, batch, trims)
      and rank
        == (gap(target, batch, trims), trims.heat.abs(), trims.drum.abs(), trims.heat, trims.drum)
  })
    and every other: Trims {
      if (other.drum < drum or (other.drum == drum and other.heat < heat))
          and is_clear(target, batch, other) {
        best is some((trims, _)) and (trims == other or beats(target, batch, trims, other))
      }
    }
}

spec fn is_clear(target: Roast, batch: Batch, trims: Trims) -> Bool {
  findings(Roast(target.recipe, Batch { ..batch, trims })).is_empty()
}

spec fn beats(target: Roast, batch: Batch, a: Trims, b: Trims) -> Bool {
  (gap_a, gap_b) = (gap(target, batch, a), gap(target, batch, b))
  if gap_a != gap_b { return gap_a < gap_b }
  if a.heat.abs() != b.heat.abs() { return a.heat.abs() < b.heat.abs() }
  if a.drum.abs() != b.drum.abs() { return a.drum.abs() < b.drum.abs() }
  if a.heat != b.heat { a.heat < b.heat } else { a.drum < b.drum }
}

spec fn gap(target: Roast, batch: Batch, trims: Trims) -> Int {
  (row, goal) = (outcome(Roast(target.recipe, Batch { ..batch, trims })), outcome(target))
  10 * (row.darkness - goal.darkness).abs()
    + (row.drying.seconds - goal.drying.seconds).abs()
    + (row.browning.seconds - goal.browning.seconds).abs()
    + (row.development.seconds - goal.development.seconds).abs()
}
