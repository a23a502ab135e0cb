// The curator's collection, which is kept in the browser, and all that follows from it.
import browser
import storage
import extra/undo
import widgets/toasts
import ./chain { Id }
import ./draft { EntryDraft }
import ./item { Item }
import ./merging
import ./museum { Museum }
import ./news
import ./ranking
import ./sample
import ./shortlist
import ./unreadable
import ./wording

var history = undo.History<Museum>.new(max_steps: 100)

// Undo mustn't erase what another tab has done.
live saved = storage.slot(
  "museum",
  sample.collection(),
  shows_notice: false,
  on.outside_change: @history.clear(),
)

// The text that the latest save left in place, if that save failed.
var not_replaced: Text? = none

// If another tab saves while this one has unsaved changes, this one is overtaken. From then on its
// collection is only kept here, since saving it would erase the other's.
var set_aside: Museum? = none
live other_saves = storage.watch("museum", on.outside_change: catch_up())

pub live is_unsaved = @saved.has_failed
pub live is_overtaken = @set_aside is not none

pub live current: Museum = @set_aside else @saved.value
pub live today = chain.assemble(@current.parts())
pub live most_wanted = ranking.most_wanted(@current)
pub live shortlists = shortlist.for_each_allowance(@current, @most_wanted)
pub live exhibits = @current.of_kind(:exhibit)
pub live running = @exhibits.count(exhibit => ranking.is_running_exhibit(exhibit, @today))
pub live can_undo = @history.can_undo()
pub live can_redo = @history.can_redo()

var has_copy = unreadable.has_copy()
live other_tabs = storage.watch(unreadable.first_copy, on.outside_change: look_for_copy())

// An overtaken tab's slot is out of date, and may describe a save that's no longer there.
pub live has_unreadable = (@saved.is_unreadable and not @is_overtaken) or @has_copy

// Whether the sample is on show in place of an unreadable save. If a save becomes unreadable while
// the page is open, it goes on showing what it had.
pub live is_stand_in = @saved.is_unreadable and @saved.found is none

// Once a save has failed, this page has the only copy. A move within the page loses nothing, so the
// router isn't involved.
task ask_before_closing {
  run while @is_unsaved

  window.on_beforeunload(event => event.prevent_default())

  // The listener lasts as long as this task.
  await until false
}

// Makes a change as one step for Undo, and says what it did to the exhibits.
fn change<R: Owned, E>(make_change: pure fn(edit Museum) -> R fails E) -> R fails E {
  catch_up()
  before = copy @current
  var version = copy before
  answer = make_change(edit version)
  if version != before or @is_unsaved { keep(version) }
  if before != @current { @history.record(before) }
  if news.of(before, @current) is some(text) { toasts.show(text) }

  answer
}

pub fn set_lost(ids: List<Id>, is_lost: Bool) { change(it => it.set_lost(ids, is_lost)) }

pub fn set_given_up(id: Id, is_given_up: Bool) { change(it => it.set_given_up(id, is_given_up)) }

pub fn save(entry: EntryDraft) -> Id { change(it => entry.save(edit it)) }

pub fn remove(entry: Item) {
  change(it => it.remove(entry))
  toasts.show("{entry.name} was removed. Undo brings it back.")
}

pub fn merge(language: Item, typed: Str) -> Id {
  chosen = change(it => merging.merge(edit it, language, typed))
  toasts.show("{language.name} was merged into {wording.code(@current, chosen)}.")
  chosen
}

// It's refused, and returns false, if another tab has saved something that wasn't yet on show.
pub fn replace(next: Museum) -> Bool {
  shown = copy @current
  catch_up()
  if @current != shown { return false }

  if next != @current { @history.record(@current) }
  keep(next)
  true
}

pub fn step_back() {
  catch_up()
  var version = copy @current
  if @history.undo(edit version) { keep(version) }
}

pub fn step_forward() {
  catch_up()
  var version = copy @current
  if @history.redo(edit version) { keep(version) }
}

pub fn discard_unreadable() {
  catch_up()

  // What's on show hasn't been saved, if the unreadable text is in its place.
  unsaved = if @saved.is_unreadable and not @is_overtaken { copy @saved.found } else { none }
  unreadable.erase()
  if unsaved is some(version) { keep(version) } else { look_for_copy() }
}

// Looks for another tab's save, which a frozen tab won't have heard of. Once a save has failed, the
// slot keeps its own value and reports nothing, so the stored text is compared instead.
fn catch_up() {
  if @is_overtaken { return }
  if not @is_unsaved { return @saved.read_again() }

  if Storage.get(:local, "museum") is some(text) and text != @not_replaced {
    @set_aside = copy @current
  }
}

// This replaces whatever is stored, so catch up before working out `version`.
fn keep(version: Museum) {
  if @is_overtaken {
    @set_aside = version
    return
  }

  unreadable.make_way()
  @saved.set(version)
  @not_replaced = if @is_unsaved { Storage.get(:local, "museum") } else { none }
  look_for_copy()
}

fn look_for_copy() { @has_copy = unreadable.has_copy() }
