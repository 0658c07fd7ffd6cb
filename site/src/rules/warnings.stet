// What a step's row in the recipe warns of. It goes by every batch, and not just the followed one.
import ./editing { is_out_of_order }
import ./order { is_in_a_jump }
import ./roast { Roast }

pub type Warning = left_waiting | out_of_order

pub fn warning_for(roasts: [Roast], step: Size) -> Warning? {
  spec waits = any roast in roasts { roast.log.fired_at.get(step) is some(none) }
  spec jumps = any roast in roasts { is_in_a_jump(roast.log.fired_at, step) }
  claim (result is some(:left_waiting)) == waits
  claim (result is some(:out_of_order)) == (jumps and not waits)

  if roasts.any(roast => roast.fired_at(step) is none) { return :left_waiting }
  if roasts.any(roast => is_out_of_order(roast, step)) { return :out_of_order }
  none
}
