// The order in which a roast's steps fire, and the steps that fire before ones that the recipe
// lists above them.
import ./roast { Roast }

// Steps take their turns by the second in which they fire, and within a second by the list. Those
// that never fire wait until after all the rest.
pub fn turn_of(roast: Roast, step: Size) -> (Int, Int) {
  (roast.fired_at(step) else Int.max_value(), step)
}

// `step` fired sooner than each of the steps that it `passed`.
pub data Jump { step: Size, passed: List<Size> }

// Steps that fire in the same second do so in the recipe's order, so a tie is in order. A step that
// never fires isn't passed, since it's reported as waiting.
pub spec fn has_passed(fired_at: [Int?], step: Int, other: Int) -> Bool {
  0 <= other < step < fired_at.size
    and fired_at[step] is some(sooner)
    and fired_at[other] is some(later)
    and sooner < later
}

// Whether a step passes another, or is passed by one.
pub spec fn is_in_a_jump(fired_at: [Int?], step: Int) -> Bool {
  any other in 0..fired_at.size {
    has_passed(fired_at, step, other) or has_passed(fired_at, other, step)
  }
}

pub fn find_jumps(fired_at: [Int?]) -> List<Jump> {
  claim every jump in result {
    not jump.passed.is_empty()
      and (every other in jump.passed { has_passed(fired_at, jump.step, other) })
  }

  claim every step in 0..fired_at.size {
    every other in 0..step {
      if has_passed(fired_at, step, other) {
        any jump in result { jump.step == step and jump.passed.has(other) }
      }
    }
  }

  // Nothing is listed twice, and the steps are in the recipe's order.
  claim every i in 1..result.size { result[i - 1].step < result[i].step }
  claim every jump in result {
    every i in 1..jump.passed.size { jump.passed[i - 1] < jump.passed[i] }
  }

  var jumps = List<Jump>()
  for step, fired in fired_at {
    passed = later_than(fired_at[..step], fired else continue)
    if not passed.is_empty() { jumps.push(Jump { step, passed }) }
  }

  jumps
}

pub fn is_out_of_order(roast: Roast, step: Size) -> Bool {
  claim result == is_in_a_jump(roast.log.fired_at, step)

  find_jumps(roast.log.fired_at).any(jump => jump.step == step or jump.passed.has(step))
}

fn later_than(fired_at: [Int?], second: Int) -> List<Size> {
  var steps = List<Size>()
  for step, fired in fired_at {
    if fired is some(other) and other > second { steps.push(step) }
  }

  steps
}

test "a step that fires early is listed with all that it passed" {
  expect find_jumps([some(50), some(10), some(60), some(5)])
    == [Jump { step: 1, passed: [0] }, Jump { step: 3, passed: [0, 1, 2] }]
}

test "ties and steps that never fire are in order" {
  expect find_jumps([some(5), none, some(5), some(6)]) == []
  expect find_jumps([]) == []
}
