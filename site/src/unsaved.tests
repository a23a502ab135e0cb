// What the page does once a save has failed.
import json
import test_tabs { BrowserTab, css, open_tab, role }
import ./helpers { address_of, names, with_roads }
import ./museum { Museum }

with test_tabs

fn tally(tab: BrowserTab) -> Text { tab.texts(css(".tally strong"))[0] }

fn is_warning(tab: BrowserTab) -> Bool { tab.screen().contains("Your changes couldn't be saved") }

fn add_exhibit(tab: BrowserTab, name: Str) {
  tab.click("Add")
  tab.type("Name", name)
  tab.type("Written in", "Slate")
  tab.press_in("Name", "enter")
}

fn dismiss_all(tab: BrowserTab) {
  while tab.count("Dismiss") > 0 { tab.click("Dismiss") }
}

fn stored(tab: BrowserTab) -> Museum? { json.try_decode<Museum>(try tab.stored(:local, "museum")) }

fn downloaded(tab: BrowserTab) -> Museum {
  tab.click("Your collection")
  tab.click("Download")
  tab.click("Close")
  file = tab.downloads().last() else panic("nothing was downloaded")
  json.try_decode<Museum>(file.text()) else panic("the download isn't a museum")
}

// Every way to change the collection.
type Change =
  | add
  | annotate
  | remove
  | mark
  | give_up
  | mark_plan
  | merge
  | undo
  | redo
  | start_empty
  | restore_sample
  | open_file

// Leaves a step for Undo and one for Redo, so that any Change can follow.
fn begin_work(tab: BrowserTab) {
  tab.click(css(".wanted strong", text: "Plainsong"))
  tab.click("Mark as found")
  tab.click(css(".wanted strong", text: "Clockwork Ghost"))
  tab.click("Give up on it")
  tab.click("Undo")
}

fn make(tab: BrowserTab, change: Change) {
  match change {
    :add => add_exhibit(tab, "Abacus")
    :annotate => {
      tab.click("Edit")
      tab.type("Note", "On loan.")
      tab.click("Save")
    }
    :remove => for button in ["Edit", "Remove"] { tab.click(button) }
    :mark => tab.click("Mark as found")
    :give_up => tab.click("Give up on it")
    :mark_plan => for button in ["Search plan", "Mark these as found"] { tab.click(button) }
    :merge => {
      tab.type("Center any item", "Tally")
      tab.press("enter")
      tab.click("Merge into…")
      tab.type("Merge into", "Slate")
      tab.press("enter")
    }
    :undo => tab.click("Undo")
    :redo => tab.click("Redo")
    :start_empty => for button in ["Your collection", "Start an empty one"] { tab.click(button) }
    :restore_sample => for button in ["Your collection", "Restore the sample"] { tab.click(button) }
    :open_file => {
      tab.add_file("roads.json", "application/json", json.encode(with_roads([2])))
      tab.click("Your collection")
      tab.type(css("input[type=file]"), "roads.json")
    }
  }

  if tab.is_visible("Replace") { tab.click("Replace") }
}

test "a second change that fails is warned of too, until everything is saved" {
  tab = open_tab("/")
  tab.set_storage_full(true)
  add_exhibit(tab, "Sundial")
  dismiss_all(tab)
  add_exhibit(tab, "Metronome")
  expect tally(tab) == "6 of 14" and is_warning(tab)

  tab.set_storage_full(false)
  tab.click(css(".wanted strong", text: "Clockwork Ghost"))
  tab.click("Mark as found")
  expect not is_warning(tab)
  tab.reload()
  expect tab.browser_messages().is_empty() and tally(tab) == "10 of 14"
}

test "after any change, there's a warning just if what's on show isn't what's saved" {
  set_time_limit(120s)

  (change, was_full, is_full) = (each(Change.all), each(false, true), each(false, true))
  tab = open_tab("/")
  tab.set_storage_full(was_full)
  begin_work(tab)
  before = downloaded(tab)
  dismiss_all(tab)

  tab.set_storage_full(is_full)
  make(tab, change)
  is_warned = is_warning(tab)
  shown = downloaded(tab)
  expect shown != before and is_warned == (stored(tab) != shown)
  expect is_full or not is_warned
}

test "the warning is in sight wherever the page is scrolled to" {
  tab = open_tab(address_of("Clockwork Ghost"))
  tab.resize(320, 568)
  tab.set_storage_full(true)
  tab.click("Mark as found")
  tab.scroll_by(css(".centerpiece h2"), 0.0, 1000.0)
  warning = tab.bounding_box(css("[role=alert]", showing: "couldn't be saved"))
  expect tab.bounding_box(css(".centerpiece h2")).y < 0.0
  expect 0.0 <= warning.y and warning.y + warning.height < 568.0
}

test "the collection's dialog doesn't say that unsaved changes are kept" {
  tab = open_tab(address_of("Clockwork Ghost"))
  is_full = each(false, true)
  tab.set_storage_full(is_full)
  tab.click("Mark as found")
  tab.click("Your collection")
  expect tab.has_text(css(".archive"), "It's kept in this browser") != is_full
  expect tab.has_text(css(".archive"), "Its latest changes aren't saved.") == is_full
}

fn exhibits_added(museum: Museum) -> List<Text> { names(museum.of_kind(:exhibit)[12..]) }

// The first tab can't save Hourglass, and then the second saves Sundial and Metronome.
fn overtaken_tabs() -> (BrowserTab, BrowserTab) {
  (first, second) = (open_tab("/"), open_tab("/"))
  first.set_storage_full(true)
  add_exhibit(first, "Hourglass")
  first.set_storage_full(false)
  add_exhibit(second, "Sundial")
  add_exhibit(second, "Metronome")
  (first, second)
}

fn shows_second_tabs_work(tab: BrowserTab) -> Bool {
  tally(tab) == "6 of 14" and tab.texts(css(".lit"))[4..] == ["Sundial", "Metronome"]
}

test "after a failed save, Undo and Redo don't erase what another tab has saved" {
  (first, second) = overtaken_tabs()
  for (button, shown) in [("Undo", "4 of 12"), ("Redo", "5 of 13")] {
    first.click(button)
    expect shows_second_tabs_work(second) and shows_second_tabs_work(open_tab("/"))
    expect tally(first) == shown
  }
}

test "a tab that's been overtaken keeps its own collection, and saves nothing until it's reloaded" {
  (first, second) = overtaken_tabs()
  advice = "Your changes couldn't be saved, because another tab has saved. "
    + "Download what you want to keep, by the folder button, and then reload."
  expect tally(first) == "5 of 13" and first.texts(role(:alert)) == [advice]
  add_exhibit(first, "Abacus")
  expect tally(first) == "6 of 14" and first.texts(role(:alert)) == [advice]
  expect exhibits_added(downloaded(first)) == ["Hourglass", "Abacus"]
  make(first, :start_empty)
  expect tally(first) == "0 of 0" and shows_second_tabs_work(second)

  first.reload()
  expect first.browser_messages() == ["Leave site?"]
  expect shows_second_tabs_work(first) and not is_warning(first)
  add_exhibit(first, "Abacus")
  expect tally(first) == "7 of 15" and tally(second) == "7 of 15"
}
