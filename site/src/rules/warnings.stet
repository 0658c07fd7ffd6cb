// What a step's row in the recipe warns of. It goes by every batch, and not just the followed one.
import ./batch { Name }
import ./order { is_in_a_jump, is_out_of_order }
import ./roast { Roast }

// Each names the batches in which that happens.
pub type Warning = left_waiting(List<Name>) | out_of_order(List<Name>)

pub fn warning_for(roasts: [Roast], step: Size) -> Warning? {
  spec waits = any roast in roasts { roast.log.fired_at.get(step) is some(none) }
  spec jumps = any roast in roasts { is_in_a_jump(roast.log.fired_at, step) }
  claim (result is some(:left_waiting(_))) == waits
  claim (result is some(:out_of_order(_))) == (jumps and not waits)
  claim if result is some(:left_waiting(names)) {
    names == roasts.filter(it => it.log.fired_at.get(step) is some(none)).map(it => it.batch.name)
  }

  claim if result is some(:out_of_order(names)) {
    names == roasts.filter(it => is_in_a_jump(it.log.fired_at, step)).map(it => it.batch.name)
  }

  waiting = roasts.filter(it => it.fired_at(step) is none).map(it => it.batch.name)
  if not waiting.is_empty() { return :left_waiting(waiting) }
  jumping = roasts.filter(it => is_out_of_order(it, step)).map(it => it.batch.name)
  if not jumping.is_empty() { return :out_of_order(jumping) }
  none
}
