// Finds the keyframes that fire, and yet come to nothing.
import ./recipe { Keyframe }

// `overridden` has the step that's left in charge of the control.
pub type Cause = with_drop | overridden(by: Size)

pub data Wasted { step: Size, cause: Cause }

// `fired_at` has a place for each keyframe, and then one for the drop.
pub fn find_wasted(keyframes: [Keyframe], fired_at: [Int?]) -> List<Wasted> {
  require fired_at.size == keyframes.size + 1

  // What's reported is true, and no keyframe is left out.
  claim every entry in result { has_cause(keyframes, fired_at, entry) }
  claim every step in 0..keyframes.size {
    if is_with_drop(keyframes, fired_at, step) or is_overridden(keyframes, fired_at, step) {
      any entry in result { entry.step == step }
    }
  }

  // Nothing is listed twice, and the steps are in the recipe's order.
  claim every i in 1..result.size { result[i - 1].step < result[i].step }

  var wasted = List<Wasted>()
  for step in 0..keyframes.size {
    if cause_of(keyframes, fired_at, step) is some(cause) { wasted.push(Wasted { step, cause }) }
  }

  wasted
}

fn cause_of(keyframes: [Keyframe], fired_at: [Int?], step: Size) -> Cause? {
  second = try fired_at[step]
  if fired_at[keyframes.size] == second { return :with_drop }
  for other in reverse step + 1..keyframes.size {
    if keyframes[other].control == keyframes[step].control and fired_at[other] == second {
      return :overridden(other)
    }
  }

  none
}

// The rest of this file says what each cause means, for the claims of `find_wasted`.

spec fn fire_together(fired_at: [Int?], step: Int, other: Int) -> Bool {
  0 <= step < other < fired_at.size
    and fired_at[step] is not none
    and fired_at[step] == fired_at[other]
}

spec fn is_with_drop(keyframes: [Keyframe], fired_at: [Int?], step: Int) -> Bool {
  fire_together(fired_at, step, keyframes.size)
}

spec fn overrides(keyframes: [Keyframe], fired_at: [Int?], other: Int, step: Int) -> Bool {
  fire_together(fired_at, step, other)
    and other < keyframes.size
    and keyframes[other].control == keyframes[step].control
}

spec fn is_overridden(keyframes: [Keyframe], fired_at: [Int?], step: Int) -> Bool {
  any other in 0..keyframes.size { overrides(keyframes, fired_at, other, step) }
}

spec fn has_cause(keyframes: [Keyframe], fired_at: [Int?], entry: Wasted) -> Bool {
  match entry.cause {
    :with_drop => is_with_drop(keyframes, fired_at, entry.step)
    :overridden(by) => not is_with_drop(keyframes, fired_at, entry.step)
      and overrides(keyframes, fired_at, by, entry.step)
      and every other in by + 1..keyframes.size {
        not overrides(keyframes, fired_at, other, entry.step)
      }
  }
}
