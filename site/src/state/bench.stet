// The plan that's on the bench, and how each of its batches roasts.
import storage
import extra/undo as versions
import ../rules/batch { BatchId }
import ../rules/examples { first_plan }
import ../rules/plan { Plan }
import ../rules/roast { Roast }

var history = versions.History<Plan>.new()
var followed_id: BatchId = 1

// While a step is being dragged on the timeline, this is shown in place of the saved plan.
var draft: Plan? = none

// The plan as it was before the adjustments that aren't in the history yet.
var before_step: Plan? = none

live saved = storage.slot("plan", first_plan, on.outside_change: forget_history())
live is_adjusted = @before_step is some(before) and before != @saved.value

pub live saved_plan = @saved.value
pub live is_unreadable = @saved.is_unreadable
pub live plan = @draft else @saved_plan
pub live can_undo = @is_adjusted or @history.can_undo()
pub live can_redo = not @is_adjusted and @history.can_redo()
pub live roasts = @plan.batches.map(batch => Roast(@plan.recipe, batch))

// The timeline places the keyframes where they fire in this roast.
pub live followed = @roasts.first_where(roast => roast.batch.id == @followed_id) else @roasts[0]
pub live longest = @roasts.map(roast => roast.duration()).max() else 0

pub fn follow(id: BatchId) { @followed_id = id }

// This goes by the roast, since the batch that was chosen may have been removed.
pub fn is_followed(id: BatchId) -> Bool { id == @followed.batch.id }

// A tab that was frozen may not have heard of another's saves.
pub fn catch_up() { @saved.read_again() }

// This is false before the first change, and in a browser that allows the page no storage.
pub fn is_stored() -> Bool { Storage.get(:local, "plan") is not none }

// Shows the saved plan with a change, in place of any earlier preview.
pub fn preview(make_change: fn(edit Plan)) {
  var next = @saved.value
  make_change(edit next)
  @draft = next
}

pub fn cancel_preview() { @draft = none }

// Saves a change at once. It's part of one step for Undo with any others before `end_step`.
pub fn adjust(make_change: fn(edit Plan)) {
  cancel_preview()
  var next = copy @saved.value
  make_change(edit next)
  if next == @saved.value { return }
  if @before_step is none { @before_step = @saved.value }
  @saved.set(next)
}

pub fn end_step() {
  before = @before_step.take() else return
  if before != @saved.value { @history.record(before) }
}

// Saves a change as a step of its own.
pub fn change(make_change: fn(edit Plan)) {
  end_step()
  adjust(make_change)
  end_step()
}

pub fn undo() {
  cancel_preview()
  end_step()
  var version = copy @saved.value
  if @history.undo(edit version) { @saved.set(version) }
}

pub fn redo() {
  cancel_preview()
  end_step()
  var version = copy @saved.value
  if @history.redo(edit version) { @saved.set(version) }
}

// Once another tab has saved, an Undo here would erase its work.
fn forget_history() {
  cancel_preview()
  @before_step = none
  @history.clear()
}
