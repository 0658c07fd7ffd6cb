// Rounds the times on a sheet to five seconds.
import ./cue { Second, moment }
import ./outcome { Outcome, Span, outcome }
import ./roast { Roast }
import ./sheet { Figures, Firing, Line, exact_figures, sheet_lines }

pub fn rounded_figures(roast: Roast) -> Figures {
  spec lines = sheet_lines(roast)
  claim result.lines.size == lines.size
  claim every i, line in lines { is_rounded_line(result.lines[i], line) }
  claim is_rounded_time(result.first_crack, roast.log.first_crack)
  claim is_rounded_row(result.row, outcome(roast))

  // Someone who goes by the sheet's times makes no change before its milestone, or out of turn.
  claim every line in result.lines {
    if line.firing is some(firing) {
      moment(line.cue, roast.log.temperatures, roast.log.crack_point) is some(due)
        and due <= firing.second
    }
  }

  claim every i in 1..result.lines.size {
    if result.lines[i].firing is some(firing) {
      result.lines[i - 1].firing is some(previous) and previous.second <= firing.second
    }
  }

  // The sheet agrees with itself about the roast time, first crack and the drop.
  spec row = result.row
  claim row.drying.seconds + row.browning.seconds + row.development.seconds == row.total
  claim row.drying.seconds + row.browning.seconds == (result.first_crack else row.total)
  claim every line in result.lines {
    if line.keyframe is none and line.firing is some(drop) { drop.second == row.total }
  }

  exact = exact_figures(roast)
  Figures {
    lines: exact.lines.map(rounded_line),
    first_crack: exact.first_crack.map(round_up),
    row: rounded_row(exact.row),
  }
}

// The nearest multiple could be before a step's milestone.
fn round_up(second: Second) -> Second { (second + 4) / 5 * 5 }

fn rounded_line(line: Line) -> Line {
  Line { ..line, firing: line.firing.map(it => Firing { ..it, second: round_up(it.second) }) }
}

// It's the boundaries that are rounded, since lengths that were each rounded alone might not add
// up.
fn rounded_row(row: Outcome) -> Outcome {
  yellow = round_up(row.drying.seconds)
  crack = round_up(row.drying.seconds + row.browning.seconds)
  total = round_up(row.total)
  Outcome {
    ..row,
    drying: Span { ..row.drying, seconds: yellow },
    browning: Span { ..row.browning, seconds: crack - yellow },
    development: Span { ..row.development, seconds: total - crack },
    total,
  }
}

// The rest of this file says what rounding may change, for the claims of `rounded_figures`.

spec fn is_near(shown: Int, exact: Int) -> Bool { shown % 5 == 0 and (shown - exact).abs() < 5 }

spec fn is_rounded_time(shown: Int?, exact: Int?) -> Bool {
  match exact {
    some(second) => shown is some(rounded) and is_near(rounded, second) and rounded >= second
    none => shown is none
  }
}

spec fn is_rounded_line(shown: Line, exact: Line) -> Bool {
  Line { ..shown, firing: exact.firing } == exact
    and shown.firing?.beans == exact.firing?.beans
    and is_rounded_time(shown.firing?.second, exact.firing?.second)
}

spec fn is_rounded_span(shown: Span, exact: Span) -> Bool {
  is_near(shown.seconds, exact.seconds) and shown.percent == exact.percent
}

spec fn is_rounded_row(shown: Outcome, exact: Outcome) -> Bool {
  is_rounded_span(shown.drying, exact.drying)
    and is_rounded_span(shown.browning, exact.browning)
    and is_rounded_span(shown.development, exact.development)
    and is_rounded_time(shown.total, exact.total)
    and shown.temperature == exact.temperature
    and shown.darkness == exact.darkness
}
