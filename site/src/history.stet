// The versions of the collection that Undo and Redo lead to.
import extra/undo
import ./museum { Museum }

var versions = undo.History<Museum>.new(max_steps: 100)

pub live can_undo = @versions.can_undo()
pub live can_redo = @versions.can_redo()

pub fn record(before: Museum) { @versions.record(before) }

pub fn forget() { @versions.clear() }

pub fn step_back_from(take version: Museum) -> Museum? {
  if @versions.undo(edit version) { version } else { none }
}

pub fn step_forward_from(take version: Museum) -> Museum? {
  if @versions.redo(edit version) { version } else { none }
}
