// What the page does once a save has failed.
import json
import random
import test_tabs { BrowserTab, css, open_tab, role }
import ./browsing { add_exhibit, center, stored, tally }
import ./helpers { address_of, named, names, with_roads }
import ./item { Exhibit, Item }
import ./museum { Museum }
import ./sample

with test_tabs

fn is_warning(tab: BrowserTab) -> Bool { tab.screen().contains("Your changes couldn't be saved") }

fn dismiss_all(tab: BrowserTab) {
  while tab.count("Dismiss") > 0 { tab.click("Dismiss") }
}

fn downloaded(tab: BrowserTab) -> Museum {
  tab.click("Your collection")
  tab.click("Download")
  tab.click("Close")
  file = tab.downloads().last() else panic("nothing was downloaded")
  json.try_decode<Museum>(file.text()) else panic("the download isn't a museum")
}

// Every way to change the collection.
type Change =
  | add
  | annotate
  | remove
  | mark
  | give_up
  | mark_plan
  | merge
  | undo
  | redo
  | start_empty
  | restore_sample
  | open_file

// Leaves a step for Undo and one for Redo, so that any Change can follow.
fn begin_work(tab: BrowserTab) {
  tab.click(css(".wanted strong", text: "Plainsong"))
  tab.click("Mark as found")
  tab.click(css(".wanted strong", text: "Clockwork Ghost"))
  tab.click("Give up on it")
  tab.click("Undo")
}

fn make(tab: BrowserTab, change: Change) {
  match change {
    :add => add_exhibit(tab, "Abacus")
    :annotate => {
      tab.click("Edit")
      tab.type("Note", "On loan.")
      tab.click("Save")
    }
    :remove => for button in ["Edit", "Remove"] { tab.click(button) }
    :mark => tab.click("Mark as found")
    :give_up => tab.click("Give up on it")
    :mark_plan => for button in ["Search plan", "Mark these as found"] { tab.click(button) }
    :merge => {
      center(tab, "Tally")
      tab.click("Merge into…")
      tab.type("Merge into", "Slate")
      tab.press("enter")
    }
    :undo => tab.click("Undo")
    :redo => tab.click("Redo")
    :start_empty => for button in ["Your collection", "Start an empty one"] { tab.click(button) }
    :restore_sample => for button in ["Your collection", "Restore the sample"] { tab.click(button) }
    :open_file => {
      tab.add_file("roads.json", "application/json", json.encode(with_roads([2])))
      tab.click("Your collection")
      tab.type(css("input[type=file]"), "roads.json")
    }
  }

  if tab.is_visible("Replace") { tab.click("Replace") }
}

test "a second change that fails is warned of too, until everything is saved" {
  tab = open_tab("/")
  tab.set_storage_full(true)
  add_exhibit(tab, "Sundial")
  dismiss_all(tab)
  add_exhibit(tab, "Metronome")
  expect tally(tab) == "6 of 14" and is_warning(tab)

  tab.set_storage_full(false)
  tab.click(css(".wanted strong", text: "Clockwork Ghost"))
  tab.click("Mark as found")
  expect not is_warning(tab)
  tab.reload()
  expect tab.browser_messages().is_empty() and tally(tab) == "10 of 14"
}

test "after any change, there's a warning just if what's on show isn't what's saved" {
  set_time_limit(120s)

  (change, was_full, is_full) = (each(Change.all), each(false, true), each(false, true))
  tab = open_tab("/")
  tab.set_storage_full(was_full)
  begin_work(tab)
  before = downloaded(tab)
  dismiss_all(tab)

  tab.set_storage_full(is_full)
  make(tab, change)
  is_warned = is_warning(tab)
  shown = downloaded(tab)
  expect shown != before and is_warned == (stored(tab) != shown)
  expect is_full or not is_warned
}

test "a change that the browser couldn't keep isn't lost to a reload without a question" {
  tab = open_tab(address_of("First Egg"))
  tab.set_storage_full(true)
  tab.click("Mark as found")
  tab.click(css(".wanted strong", text: "Plainsong"))
  tab.back()
  tab.forward()
  expect tab.texts(css(".centerpiece h2")) == ["Plainsong"] and tab.browser_messages().is_empty()

  is_still_full = each(true, false)
  tab.set_storage_full(is_still_full)
  tab.click("Mark as found")
  tab.reload()
  if is_still_full {
    expect tab.browser_messages() == ["Leave site?"]
  } else {
    expect tab.browser_messages().is_empty() and tally(tab) == "7 of 12"
  }
}

test "the warning is in sight wherever the page is scrolled to" {
  tab = open_tab(address_of("Clockwork Ghost"))
  tab.resize(320, 568)
  tab.set_storage_full(true)
  tab.click("Mark as found")
  tab.scroll_by(css(".centerpiece h2"), 0.0, 1000.0)
  warning = tab.bounding_box(css("[role=alert]", showing: "couldn't be saved"))
  expect tab.bounding_box(css(".centerpiece h2")).y < 0.0
  expect 0.0 <= warning.y and warning.y + warning.height < 568.0
}

test "the collection's dialog doesn't say that unsaved changes are kept" {
  tab = open_tab(address_of("Clockwork Ghost"))
  is_full = each(false, true)
  tab.set_storage_full(is_full)
  tab.click("Mark as found")
  tab.click("Your collection")
  expect tab.has_text(css(".archive"), "It's kept in this browser") != is_full
  expect tab.has_text(css(".archive"), "Its latest changes aren't saved.") == is_full
}

fn exhibits_added(museum: Museum) -> List<Text> { names(museum.of_kind(:exhibit)[12..]) }

// The first tab can't save Hourglass, and then the second saves Sundial and Metronome.
fn overtaken_tabs() -> (BrowserTab, BrowserTab) {
  (first, second) = (open_tab("/"), open_tab("/"))
  first.set_storage_full(true)
  add_exhibit(first, "Hourglass")
  first.set_storage_full(false)
  add_exhibit(second, "Sundial")
  add_exhibit(second, "Metronome")
  (first, second)
}

fn shows_second_tabs_work(tab: BrowserTab) -> Bool {
  tally(tab) == "6 of 14" and tab.texts(css(".lit"))[4..] == ["Sundial", "Metronome"]
}

test "after a failed save, Undo and Redo don't erase what another tab has saved" {
  (first, second) = overtaken_tabs()
  for (button, shown) in [("Undo", "4 of 12"), ("Redo", "5 of 13")] {
    first.click(button)
    expect shows_second_tabs_work(second) and shows_second_tabs_work(open_tab("/"))
    expect tally(first) == shown
  }
}

test "a tab that's been overtaken keeps its own collection, and saves nothing until it's reloaded" {
  (first, second) = overtaken_tabs()
  advice = "Your changes couldn't be saved, because another tab has saved. "
    + "Download what you want to keep, by the folder button, and then reload."
  expect tally(first) == "5 of 13" and first.texts(role(:alert)) == [advice]
  add_exhibit(first, "Abacus")
  expect tally(first) == "6 of 14" and first.texts(role(:alert)) == [advice]
  expect exhibits_added(downloaded(first)) == ["Hourglass", "Abacus"]
  make(first, :start_empty)
  expect tally(first) == "0 of 0" and shows_second_tabs_work(second)

  first.reload()
  expect first.browser_messages() == ["Leave site?"]
  expect shows_second_tabs_work(first) and not is_warning(first)
  add_exhibit(first, "Abacus")
  expect tally(first) == "7 of 15" and tally(second) == "7 of 15"
}

fn says_overtaken(tab: BrowserTab) -> Bool { tab.screen().contains("another tab has saved") }

// Adds Sundial to what's stored, as another tab would. A frozen tab doesn't hear of that.
fn save_elsewhere(tab: BrowserTab, is_heard: Bool) -> Museum {
  var theirs = stored(tab) else sample.collection()
  role = item.Role.exhibit(Exhibit { written_in: named(theirs, "Slate").id })
  theirs.put(Item { id: 100, name: "Sundial", role })
  tab.store(:local, "museum", json.encode(theirs), is_heard: is_heard)
  theirs
}

test "once another tab has saved, no kind of change is saved over it, though each is shown" {
  set_time_limit(120s)

  (change, is_heard) = (each(Change.all), each(true, false))
  tab = open_tab("/")
  tab.set_storage_full(true)
  begin_work(tab)
  tab.set_storage_full(false)
  before = downloaded(tab)
  theirs = save_elsewhere(tab, is_heard)
  make(tab, change)
  expect stored(tab) == theirs and says_overtaken(tab)

  shown = downloaded(tab)
  expect shown != before and not names(shown.items).has("Sundial")
}

test "no kind of change erases a save that a frozen tab has missed" {
  set_time_limit(120s)

  tab = open_tab("/")
  begin_work(tab)
  _ = save_elsewhere(tab, false)
  make(tab, each(Change.all))
  expect stored(tab) is some(kept) and names(kept.items).has("Sundial")
  expect tab.texts(css(".lit")).has("Sundial") and not is_warning(tab)
}

test "discarding an unreadable save doesn't erase what another tab has saved since" {
  (has_failed, is_heard) = (each(true, false), each(true, false))
  tab = open_tab(address_of("Clockwork Ghost"))
  tab.click("Give up on it")
  tab.store(:local, "museum", "rubbish")
  tab.set_storage_full(has_failed)
  if has_failed { tab.click("Mark as found") }
  tab.set_storage_full(false)

  tab.store(:local, "museum.unread", "rubbish", is_heard: is_heard)
  theirs = save_elsewhere(tab, is_heard)
  tab.click("Discard it")
  tab.click("Discard")
  expect stored(tab) == theirs and not tab.is_visible("Discard it")
  expect says_overtaken(tab) == has_failed
}

test "a save that was undone still counts as another tab's, but clearing the storage doesn't" {
  (first, second) = (open_tab(address_of("Clockwork Ghost")), open_tab(address_of("First Egg")))
  first.click("Give up on it")
  first.set_storage_full(true)
  first.click("Look for it again")
  first.set_storage_full(false)

  is_cleared = each(true, false)
  if is_cleared {
    second.store(:local, "museum", none)
  } else {
    for button in ["Mark as found", "Undo"] { second.click(button) }
  }

  first.click("Mark as found")
  expect tally(first) == "8 of 12" and is_warning(first) != is_cleared
  expect tally(second) == if is_cleared { "8 of 12" } else { "4 of 12" }
}

type Step = add | undo | redo | start_over | fill | free | reload

// How a tab ought to stand by now, and the exhibits that it has ever shown.
data Watched { is_unsaved: Bool = false, is_overtaken: Bool = false, seen: List<Text> = [] }

fn exhibits_on_show(tab: BrowserTab) -> List<Text> { tab.texts(css(".gallery .name")) }

fn exhibits_stored(tab: BrowserTab) -> List<Text> {
  names((stored(tab) else sample.collection()).of_kind(:exhibit))
}

// Opening a tab is slow, so this takes a few long walks.
test "whatever three tabs do, none erases what it hasn't shown, and each says if it's unsaved" {
  set_time_limit(120s)

  var rng = random.new(u32(each(0..6))), is_full = false, watched = List.filled(3, Watched {})
  tabs = [open_tab("/"), open_tab("/"), open_tab("/")]
  var steps = Step.all.flat_map(step => List.filled(if step is :add { 10 } else { 4 }, step))
  rng.shuffle(edit steps)
  for number, step in steps {
    at = rng.below(3)
    tab = tabs[at]
    (shown, kept) = (exhibits_on_show(tab), exhibits_stored(tab))
    text = tab.stored(:local, "museum")
    watched[at].seen.extend(shown)
    match step {
      :add => add_exhibit(tab, "E{number}")
      :undo => if tab.is_enabled("Undo") { tab.click("Undo") }
      :redo => if tab.is_enabled("Redo") { tab.click("Redo") }
      :start_over => if shown.size > 12 { make(tab, :restore_sample) }
      :fill | :free => {
        is_full = step is :fill
        for it in tabs { it.set_storage_full(is_full) }
      }
      :reload => tab.reload()
    }

    now_kept = exhibits_stored(tab)
    expect kept.all(name => now_kept.has(name) or watched[at].seen.has(name))

    has_saved = tab.stored(:local, "museum") != text
    expect not (has_saved and watched[at].is_overtaken)
    if step is :reload {
      watched[at] = Watched {}
    } else if exhibits_on_show(tab) != shown {
      // Going back to just what's stored takes no room.
      needs_room = text is none or exhibits_on_show(tab) != kept
      watched[at].is_unsaved = watched[at].is_overtaken or (is_full and needs_room)
    }

    for other, it in tabs {
      edit state = watched[other]
      if has_saved and state.is_unsaved { state.is_overtaken = true }
      expect is_warning(it) == state.is_unsaved and says_overtaken(it) == state.is_overtaken
      expect state.is_unsaved or exhibits_on_show(it) == now_kept
    }
  }
}

test "a frozen tab says why it didn't replace the collection, and does so when asked again" {
  tab = open_tab("/")
  _ = save_elsewhere(tab, false)
  make(tab, :start_empty)
  expect tab.texts(role(:alert))
    == ["Another tab has just changed the collection, so it wasn't replaced."]
  for button in ["Start an empty one", "Replace"] { tab.click(button) }
  expect tally(tab) == "0 of 0"
  tab.click("Undo")
  expect tally(tab) == "5 of 13"
}
