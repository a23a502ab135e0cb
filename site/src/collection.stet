// The curator's collection, which is kept in the browser, and all that follows from it.
import router
import storage
import extra/undo
import widgets/toasts
import ./chain { Id }
import ./draft { EntryDraft }
import ./item { Item }
import ./museum { Museum }
import ./news
import ./ranking
import ./sample

var history = undo.History<Museum>.new(max_steps: 100)

// Undo mustn't erase what another tab has done.
live saved = storage.slot("museum", sample.collection(), on.outside_change: @history.clear())

pub live current: Museum = @saved.value
pub live today = chain.assemble(@current.parts())
pub live most_wanted = ranking.most_wanted(@current)
pub live exhibits = @current.of_kind(:exhibit)
pub live running = @exhibits.count(exhibit => ranking.is_running_exhibit(exhibit, @today))
pub live is_unreadable = @saved.is_unreadable
pub live can_undo = @history.can_undo()
pub live can_redo = @history.can_redo()

// Once a save has failed, this page has the only copy.
live leaving = router.hold_before_leaving(@saved.has_failed, "Leave without saving your changes?")

// Centering another item loses nothing.
task allow_moves_within_page {
  run while @leaving.is_held

  @leaving.go_on()
}

// Makes a change as one step for Undo, and says what it did to the exhibits.
fn change<R: Owned, E>(make_change: pure fn(edit Museum) -> R fails E) -> R fails E {
  (before, answer) = @saved.change(it => (copy it, make_change(edit it)))
  if before != @current { @history.record(before) }
  if news.of(before, @current) is some(text) { toasts.show(text) }

  answer
}

pub fn set_lost(ids: List<Id>, is_lost: Bool) { change(it => it.set_lost(ids, is_lost)) }

pub fn save(entry: EntryDraft) -> Id { change(it => entry.save(edit it)) }

pub fn remove(entry: Item) {
  change(it => it.remove(entry))
  toasts.show("{entry.name} was removed. Undo brings it back.")
}

pub fn replace(next: Museum) {
  if next != @current { @history.record(@current) }
  @saved.set(next)
}

pub fn step_back() {
  var version = copy @current
  if @history.undo(edit version) { @saved.set(version) }
}

pub fn step_forward() {
  var version = copy @current
  if @history.redo(edit version) { @saved.set(version) }
}
