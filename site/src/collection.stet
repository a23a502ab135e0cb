// The curator's collection, which is kept in the browser, and all that follows from it.
import storage
import extra/undo
import widgets/toasts
import ./chain { Id }
import ./museum { Museum }
import ./news
import ./ranking
import ./sample

var history = undo.History<Museum>.new(max_steps: 100)

// Undo mustn't erase what another tab has done.
live saved = storage.slot("museum", sample.collection(), on.outside_change: @history.clear())

pub live current: Museum = @saved.value
pub live today = chain.assemble(@current.parts())
pub live most_wanted = ranking.most_wanted(@current)
pub live exhibits = @current.of_kind(:exhibit)
pub live running = @exhibits.count(exhibit => ranking.is_running_exhibit(exhibit, @today))
pub live can_undo = @history.can_undo()
pub live can_redo = @history.can_redo()

// Every change comes through here, so each is one step for Undo. Returns the museum as it was.
fn change<E>(make_change: pure fn(edit Museum) fails E) -> Museum fails E {
  before = @saved.change(it => {
    was = copy it
    make_change(edit it)
    was
  })

  if before != @current { @history.record(before) }
  before
}

fn announce_since(before: Museum) {
  if news.of(before, @current) is some(text) { toasts.show(text) }
}

pub fn set_lost(ids: List<Id>, is_lost: Bool) {
  before = change(it => it.set_lost(ids, is_lost))
  announce_since(before)
}

pub fn step_back() {
  var version = copy @current
  if @history.undo(edit version) { @saved.set(version) }
}

pub fn step_forward() {
  var version = copy @current
  if @history.redo(edit version) { @saved.set(version) }
}
