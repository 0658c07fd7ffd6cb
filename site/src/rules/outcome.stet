// How a batch turned out.
import fields
import ./batch { BatchId }
import ./cue { Hundredths, Second, first_at }
import ./drum { Darkness }
import ./phases { Phase, Phases }
import ./roast { Roast }

pub data Span { seconds: Second, percent: Int }

// A row of the results table.
pub data Outcome {
  id: BatchId,
  name: Text,
  drying: Span,
  browning: Span,
  development: Span,
  total: Second,
  temperature: Hundredths,
  darkness: Darkness,
}

pub Outcome is fields.Fields

// A percentage is less than a point from the true share, and a phase that never began has none.
spec fn is_fair(span: Span, total: Int) -> Bool {
  if span.seconds == 0 { return span.percent == 0 }
  (span.percent * total - 100 * span.seconds).abs() < total
}

pub fn outcome(roast: Roast) -> Outcome {
  spec end = roast.readings.size - 1
  claim result.id == roast.batch.id and result.name == roast.batch.name and result.total == end
  claim result.drying.seconds == (first_at(roast.log.temperatures, 150_00) else end)
  claim result.development.seconds == end - (roast.log.first_crack else end)
  claim result.temperature == roast.readings[end].beans
  claim result.darkness == roast.readings[end].darkness

  // The row adds up, both in seconds and in percentages.
  spec spans = [result.drying, result.browning, result.development]
  claim spans.sum(span => span.seconds) == end
  claim if end > 0 { spans.sum(span => span.percent) == 100 }
  claim every span in spans { is_fair(span, end) }

  claim never panics

  phases = Phases(roast)
  Outcome {
    id: roast.batch.id,
    name: roast.batch.name,
    drying: span(phases, :drying),
    browning: span(phases, :browning),
    development: span(phases, :development),
    total: phases.total,
    temperature: roast.at_drop().beans,
    darkness: roast.at_drop().darkness,
  }
}

fn span(phases: Phases, phase: Phase) -> Span {
  Span { seconds: phases.length(phase), percent: phases.percent(phase) }
}
