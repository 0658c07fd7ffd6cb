// The list of plans that were replaced by something that was loaded or opened.
import json { Json }
import ./plan { Plan }

const most_kept = 10

pub data Kept { plan: Plan, replaced_at: Moment }
pub Kept is Json

// The list is newest first. That goes by the order of keeping, since a clock can be set back.
pub fn with_newest(kept: [Kept], newest: Kept) -> List<Kept> {
  spec others = kept.filter(entry => entry.plan != newest.plan)
  claim result.size == min(1 + others.size, 10) and result[0] == newest
  claim result[1..].is_prefix_of(others)
  claim every entry in result[1..] { entry.plan != newest.plan }

  // No plan is lost too soon. Each sinks a place at most, so it takes ten to push one off the list.
  claim every i, entry in kept {
    i >= 9 or any place, listed in result { listed.plan == entry.plan and place <= i + 1 }
  }

  var list: List<Kept> = [newest]
  for entry in kept {
    if entry.plan != newest.plan and list.size < most_kept { list.push(entry) }
  }

  list
}
