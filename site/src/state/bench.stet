// The plan that's on the bench, and how each of its batches roasts.
import storage
import extra/undo as versions
import ../rules/batch { BatchId }
import ../rules/examples { first_plan }
import ../rules/plan { Plan }
import ../rules/roast { Roast }

var history = versions.History<Plan>.new()
var followed_id: BatchId = 1

// While something is being dragged, this is shown in place of the saved plan.
var draft: Plan? = none

live saved = storage.slot("plan", first_plan, on.outside_change: forget_history())

pub live saved_plan = @saved.value
pub live plan = @draft else @saved_plan
pub live can_undo = @history.can_undo()
pub live can_redo = @history.can_redo()
pub live roasts = @plan.batches.map(batch => Roast(@plan.recipe, batch))

// The timeline places the keyframes where they fire in this roast.
pub live followed = @roasts.first_where(roast => roast.batch.id == @followed_id) else @roasts[0]
pub live longest = @roasts.map(roast => roast.duration()).max() else 0

pub fn follow(id: BatchId) { @followed_id = id }

// Shows the saved plan with a change, in place of any earlier preview.
pub fn preview(make_change: fn(edit Plan)) {
  var next = @saved.value
  make_change(edit next)
  @draft = next
}

pub fn cancel_preview() { @draft = none }

// Saves what's being previewed, as one step for Undo.
pub fn commit() {
  next = @draft.take() else return
  if next == @saved.value { return }
  @history.record(@saved.value)
  @saved.set(next)
}

pub fn change(make_change: fn(edit Plan)) {
  preview(make_change)
  commit()
}

pub fn undo() {
  cancel_preview()
  var version = copy @saved.value
  if @history.undo(edit version) { @saved.set(version) }
}

pub fn redo() {
  cancel_preview()
  var version = copy @saved.value
  if @history.redo(edit version) { @saved.set(version) }
}

// Once another tab has saved, an Undo here would erase its work.
fn forget_history() {
  cancel_preview()
  @history.clear()
}
