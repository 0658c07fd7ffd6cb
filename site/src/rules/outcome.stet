// How each batch turned out, and whether they can be compared.
import fields
import ./batch { BatchId }
import ./cue { Hundredths, Second }
import ./drum { Darkness }
import ./phases { Phase, Phases }
import ./roast { Roast }

// Batches whose colors are within this many points count as alike.
const close_enough = 3

pub data Span { seconds: Second, percent: Int }

pub data Outcome {
  id: BatchId,
  name: Text,
  drying: Span,
  browning: Span,
  development: Span,
  total: Second,
  temperature: Hundredths,
  darkness: Darkness,
}

pub Outcome is fields.Fields

pub fn outcome(roast: Roast) -> Outcome {
  claim result.total == roast.duration()
  claim result.drying.seconds + result.browning.seconds + result.development.seconds == result.total

  phases = Phases(roast)
  Outcome {
    id: roast.batch.id,
    name: roast.batch.name,
    drying: span(phases, :drying),
    browning: span(phases, :browning),
    development: span(phases, :development),
    total: phases.total,
    temperature: roast.at_drop().beans,
    darkness: roast.at_drop().darkness,
  }
}

fn span(phases: Phases, phase: Phase) -> Span {
  Span { seconds: phases.length(phase), percent: phases.percent(phase) }
}

// The points of color between the lightest batch and the darkest.
pub fn color_spread(roasts: [Roast]) -> Int {
  colors = roasts.map(roast => roast.at_drop().darkness)
  (colors.max() else 0) - (colors.min() else 0)
}

pub fn are_alike(spread: Int) -> Bool { spread <= close_enough }

expect are_alike(3) and not are_alike(4)
