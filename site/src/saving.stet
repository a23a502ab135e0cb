// Keeps the collection in the browser's storage, which other tabs share and which can be full.
import browser
import storage
import ./history
import ./museum { Museum }
import ./sample
import ./storage_keys { collection_key }
import ./unreadable

// How this tab's collection stands to what the browser has.
pub type Status =
  | saved
  // The latest save failed, and left this text in the collection's place.
  | unsaved(left_in_place: Text?)
  // Another tab saved while this one was unsaved. Until a reload, this tab's collection is only
  // kept here, since saving it would erase the other's.
  | overtaken(own: Museum)

pub var status = Status.saved

// Undo mustn't erase what another tab has done.
live slot = storage.slot(
  collection_key,
  sample.collection(),
  shows_notice: false,
  on.outside_change: history.forget(),
)

live collection_watch = storage.watch(collection_key, on.outside_change: catch_up())

pub live on_show: Museum = if @status is :overtaken(own) { own } else { @slot.value }
pub live is_saved = @status is :saved

// An overtaken tab's slot is out of date, and may describe a save that's no longer there.
live is_unreadable_in_place = @slot.is_unreadable and @status is not :overtaken(_)
pub live has_unreadable = @is_unreadable_in_place or unreadable.has_copy

// Whether the sample is on show in place of an unreadable save. If a save becomes unreadable while
// the page is open, it goes on showing what it had.
pub live is_stand_in = @slot.is_unreadable and @slot.found is none

// Once a save has failed, this page has the only copy. A move within the page loses nothing, so the
// router isn't involved.
task ask_before_closing {
  run while not @is_saved

  window.on_beforeunload(event => event.prevent_default())

  // The listener lasts as long as this task.
  await until false
}

fn stored_text() -> Text? { Storage.get(:local, collection_key) }

// Looks for another tab's save, which a frozen tab won't have heard of.
pub fn catch_up() {
  match @status {
    :saved => @slot.read_again()

    // Once a save has failed, the slot keeps its own value and reports nothing, so the stored text
    // is compared instead.
    :unsaved(left_in_place) => if stored_text() is some(text) and text != left_in_place {
      @status = :overtaken(@slot.value)
    }
    :overtaken(_) => {}
  }
}

// This replaces whatever is stored, so catch up before working out `version`.
pub fn keep(version: Museum) {
  if @status is :overtaken(_) {
    @status = :overtaken(version)
    return
  }

  unreadable.make_way()
  @slot.set(version)
  @status = if @slot.has_failed { :unsaved(stored_text()) } else { :saved }
  unreadable.look_for_copy()
}

pub fn discard_unreadable() {
  catch_up()

  // If the unreadable text has taken the place of the collection on show, that's saved again.
  displaced = if @is_unreadable_in_place { copy @slot.found } else { none }
  unreadable.erase()
  if displaced is some(version) { keep(version) }
}
