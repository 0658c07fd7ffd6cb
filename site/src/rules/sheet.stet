// The steps and the figures on a batch's sheet, for whoever runs the machine.
import fields
import ./cue { Cue, Hundredths, Second }
import ./order { turn_of }
import ./outcome { Outcome, outcome }
import ./recipe { Keyframe }
import ./roast { Roast }

pub data Firing { second: Second, beans: Hundredths }

// `keyframe` has its trimmed level, and is none for the drop. `firing` is none if it never fires.
pub data Line { step: Size, cue: Cue, keyframe: Keyframe?, firing: Firing? }
pub Line is fields.Fields

pub data Figures { lines: List<Line>, first_crack: Second?, row: Outcome }

pub fn exact_figures(roast: Roast) -> Figures {
  claim result.lines == sheet_lines(roast) and result.row == outcome(roast)
  claim result.first_crack == roast.log.first_crack

  Figures { lines: sheet_lines(roast), first_crack: roast.log.first_crack, row: outcome(roast) }
}

pub fn sheet_lines(roast: Roast) -> List<Line> {
  // Every step is listed once.
  claim result.size == roast.recipe.keyframes.size + 1
  claim every step in 0..result.size {
    any line in result { line.step == step }
  }

  claim every line in result { tells_step(line, roast) }
  claim every i in 1..result.size { comes_before(result[i - 1], result[i]) }

  List
    .filled_by(roast.recipe.keyframes.size + 1, step => line_for(roast, step))
    .sorted_by(line => turn_of(roast, line.step))
}

fn line_for(roast: Roast, step: Size) -> Line {
  Line {
    step,
    cue: roast.log.cues[step],
    keyframe: roast.trimmed.keyframes.get(step),
    firing: roast.fired_at(step).map(second => Firing { second, beans: roast.at(second).beans }),
  }
}

// The rest of this file says what a sheet has to tell, for the claims of `sheet_lines`.

spec fn tells_step(line: Line, roast: Roast) -> Bool {
  keyframes = roast.trimmed.keyframes
  line.step <= keyframes.size
    and (match line.keyframe {
      some(keyframe) =>
        line.step < keyframes.size and keyframe == keyframes[line.step] and line.cue == keyframe.cue
      none => line.step == keyframes.size and line.cue == roast.recipe.drop
    })
    and match line.firing {
      some(firing) => roast.log.fired_at[line.step] == firing.second
        and firing.beans == roast.readings[firing.second].beans
      none => roast.log.fired_at[line.step] is none
    }
}

spec fn comes_before(a: Line, b: Line) -> Bool {
  match (a.firing, b.firing) {
    (some(first), some(next)) =>
      first.second < next.second or (first.second == next.second and a.step < b.step)
    (some(_), none) => true
    (none, some(_)) => false
    (none, none) => a.step < b.step
  }
}
