// The curator's collection, which is kept in the browser, and all that follows from it.
import router
import storage
import extra/undo
import widgets/toasts
import ./chain { Id }
import ./draft { EntryDraft }
import ./item { Item }
import ./merging
import ./museum { Museum }
import ./news
import ./ranking
import ./sample
import ./shortlist
import ./unreadable
import ./wording

var history = undo.History<Museum>.new(max_steps: 100)

// Undo mustn't erase what another tab has done.
live saved = storage.slot(
  "museum",
  sample.collection(),
  shows_notice: false,
  on.outside_change: @history.clear(),
)

pub live current: Museum = @saved.value
pub live is_unsaved = @saved.has_failed
pub live today = chain.assemble(@current.parts())
pub live most_wanted = ranking.most_wanted(@current)
pub live shortlists = shortlist.for_each_allowance(@current, @most_wanted)
pub live exhibits = @current.of_kind(:exhibit)
pub live running = @exhibits.count(exhibit => ranking.is_running_exhibit(exhibit, @today))
pub live can_undo = @history.can_undo()
pub live can_redo = @history.can_redo()

var has_copy = unreadable.has_copy()
live other_tabs = storage.watch(unreadable.first_copy, on.outside_change: look_for_copy())

pub live has_unreadable = @saved.is_unreadable or @has_copy

// Whether the sample is on show in place of an unreadable save. If a save becomes unreadable while
// the page is open, it goes on showing what it had.
pub live is_stand_in = @saved.is_unreadable and @saved.found is none

// Once a save has failed, this page has the only copy.
live leaving = router.hold_before_leaving(@is_unsaved, "Leave without saving your changes?")

// Centering another item loses nothing.
task allow_moves_within_page {
  run while @leaving.is_held

  @leaving.go_on()
}

// Makes a change as one step for Undo, and says what it did to the exhibits.
fn change<R: Owned, E>(make_change: pure fn(edit Museum) -> R fails E) -> R fails E {
  unreadable.make_way()
  (before, answer) = @saved.change(it => (copy it, make_change(edit it)))
  look_for_copy()
  if before != @current { @history.record(before) }
  if news.of(before, @current) is some(text) { toasts.show(text) }

  answer
}

pub fn set_lost(ids: List<Id>, is_lost: Bool) { change(it => it.set_lost(ids, is_lost)) }

pub fn set_given_up(id: Id, is_given_up: Bool) { change(it => it.set_given_up(id, is_given_up)) }

pub fn save(entry: EntryDraft) -> Id { change(it => entry.save(edit it)) }

pub fn remove(entry: Item) {
  change(it => it.remove(entry))
  toasts.show("{entry.name} was removed. Undo brings it back.")
}

pub fn merge(language: Item, typed: Str) -> Id {
  chosen = change(it => merging.merge(edit it, language, typed))
  toasts.show("{language.name} was merged into {wording.code(@current, chosen)}.")
  chosen
}

pub fn replace(next: Museum) {
  if next != @current { @history.record(@current) }
  keep(next)
}

pub fn step_back() {
  var version = copy @current
  if @history.undo(edit version) { keep(version) }
}

pub fn step_forward() {
  var version = copy @current
  if @history.redo(edit version) { keep(version) }
}

pub fn discard_unreadable() {
  // What's on show hasn't been saved, if the unreadable text is in its place.
  unsaved = if @saved.is_unreadable { copy @saved.found } else { none }
  unreadable.erase()
  if unsaved is some(version) { keep(version) } else { look_for_copy() }
}

fn keep(version: Museum) {
  unreadable.make_way()
  @saved.set(version)
  look_for_copy()
}

fn look_for_copy() { @has_copy = unreadable.has_copy() }
