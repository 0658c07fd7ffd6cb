// The plan that's on the bench, and how each of its batches roasts.
import ../rules/batch { BatchId }
import ../rules/examples { first_plan }
import ../rules/roast { Roast }

pub var plan = first_plan
var followed_id: BatchId = 1

pub live roasts = @plan.batches.map(batch => Roast(@plan.recipe, batch))

// The timeline places the keyframes where they fire in this roast.
pub live followed = @roasts.first_where(roast => roast.batch.id == @followed_id) else @roasts[0]
pub live longest = @roasts.map(roast => roast.duration()).max() else 0

pub fn follow(id: BatchId) { @followed_id = id }
