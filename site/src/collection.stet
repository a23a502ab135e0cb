// The curator's collection, all that follows from it, and her commands to change it.
import widgets/toasts
import ./chain { Id }
import ./draft { EntryDraft }
import ./history
import ./item { Item }
import ./merging
import ./museum { Museum }
import ./news
import ./ranking
import ./saving
import ./shortlist
import ./wording

pub live current: Museum = saving.on_show
pub live today = chain.assemble(@current.parts())
pub live most_wanted = ranking.most_wanted(@current)
pub live shortlists = shortlist.for_each_allowance(@current, @most_wanted)
pub live exhibits = @current.of_kind(:exhibit)
pub live running = @exhibits.count(exhibit => ranking.is_running_exhibit(exhibit, @today))

// Makes a change as one step for Undo, and says what it did to the exhibits.
fn change<R: Owned, E>(make_change: pure fn(edit Museum) -> R fails E) -> R fails E {
  saving.catch_up()
  before = copy @current
  var version = copy before
  answer = make_change(edit version)
  if version != before or not saving.is_saved { saving.keep(version) }
  if before != @current { history.record(before) }
  if news.of(before, @current) is some(text) { toasts.show(text) }

  answer
}

pub fn set_lost(ids: List<Id>, is_lost: Bool) { change(it => it.set_lost(ids, is_lost)) }

pub fn set_given_up(id: Id, is_given_up: Bool) { change(it => it.set_given_up(id, is_given_up)) }

pub fn save(entry: EntryDraft) -> Id { change(it => entry.save(edit it)) }

pub fn remove(entry: Item) {
  change(it => it.remove(entry))
  toasts.show("{entry.name} was removed. Undo brings it back.")
}

pub fn merge(language: Item, typed: Str) -> Id {
  chosen = change(it => merging.merge(edit it, language, typed))
  toasts.show("{language.name} was merged into {wording.code(@current, chosen)}.")
  chosen
}

// It's refused, and returns false, if another tab has saved something that wasn't yet on show.
pub fn replace(next: Museum) -> Bool {
  shown = copy @current
  saving.catch_up()
  if @current != shown { return false }

  if next != @current { history.record(@current) }
  saving.keep(next)
  true
}

pub fn step_back() {
  saving.catch_up()
  if history.step_back_from(@current) is some(version) { saving.keep(version) }
}

pub fn step_forward() {
  saving.catch_up()
  if history.step_forward_from(@current) is some(version) { saving.keep(version) }
}
