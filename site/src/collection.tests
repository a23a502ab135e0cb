import json
import random
import test_tabs { BrowserTab, css, open_tab, role, wait }
import ./browsing { open_with, scores, tally }
import ./helpers { address_of, with_roads }

with test_tabs

test "a find revives as many exhibits as its score promised" {
  (name, score) =
    each(("Clockwork Ghost", 4), ("Unraveler", 3), ("First Egg", 2), ("Ouroboros II", 0))
  tab = open_tab(address_of(name))
  tab.click("Mark as found")
  expect tally(tab) == "{4 + score} of 12" and not scores(tab).any(row => row.contains(name))
}

test "the other scores fall and rise after a find" {
  tab = open_tab(address_of("Unraveler"))
  tab.click("Mark as found")
  expect tab.is_visible("Tartan Maker, Love Letters and Evensong came back to life.")
  tab.click(css(".wanted strong", text: "Reckoner"))
  tab.click("Mark as found")
  expect scores(tab)
    == ["2 First Egg", "1 Clockwork Ghost", "1 Sheepskin", "0 Plainsong", "0 Ouroboros II"]
}

test "the finds in a mended chain are marked together, and undone together" {
  tab = open_tab(address_of("Harbor Payroll"))
  tab.click("With Reckoner and Sheepskin")
  tab.click("Mark Reckoner and Sheepskin as found")
  expect tally(tab) == "5 of 12" and tab.count(css(".block.lost, .block.gap")) == 0
  tab.click("Undo")
  expect tally(tab) == "4 of 12" and tab.is_disabled("Undo")
  tab.click("Redo")
  expect tally(tab) == "5 of 12" and tab.is_disabled("Redo")
}

test "when the last machine fails, everything goes dark and no find helps" {
  tab = open_tab(address_of("Lantern 9"))
  tab.click("Mark as gone")
  expect tab.is_visible("Moth & Candle, Tide Tables, Pocket Pond and Visitors' Book went dark.")
  tab.reload()
  expect tally(tab) == "0 of 12" and tab.texts(css(".wanted .score")).join("") == "0000000"
  tab.click("Mark as working")
  expect tally(tab) == "4 of 12"
}

test "a change in the middle of the building shows the new chain whole" {
  tab = open_tab(address_of("First Egg"))
  tab.click("Mark as found")
  tab.click("The Oracle, running")
  tab.click("Watch it build")
  tab.click("Undo")
  tab.click("Redo")
  expect tab.count(css(".block.ahead")) == 0
}

test "two tabs keep each other's changes, and neither can undo the other's" {
  (first, second) = (open_tab(address_of("First Egg")), open_tab(address_of("Plainsong")))
  first.click("Mark as found")
  second.click("Mark as found")
  expect tally(first) == "7 of 12" and tally(second) == "7 of 12"
  expect first.is_disabled("Undo")
  second.click("Undo")
  expect tally(first) == "6 of 12"
}

test "a change that the browser couldn't keep isn't lost to a reload without a question" {
  tab = open_tab(address_of("First Egg"))
  tab.set_storage_full(true)
  tab.click("Mark as found")
  tab.click(css(".wanted strong", text: "Plainsong"))
  tab.back()
  tab.forward()
  expect tab.texts(css(".centerpiece h2")) == ["Plainsong"] and tab.browser_messages().is_empty()

  is_still_full = each(true, false)
  tab.set_storage_full(is_still_full)
  tab.click("Mark as found")
  tab.reload()
  if is_still_full {
    expect tab.browser_messages() == ["Leave site?"]
  } else {
    expect tab.browser_messages().is_empty() and tally(tab) == "7 of 12"
  }
}

// The text that the page hands back, if it offers one.
fn offered(tab: BrowserTab) -> Text? {
  if not tab.is_visible("Download the unreadable copy") { return none }

  // The browser drops a page's eleventh download in a burst.
  wait(1s)
  count = tab.downloads().size
  tab.click("Download the unreadable copy")
  tab.downloads()[count].text()
}

fn says_sample(tab: BrowserTab) -> Bool { tab.screen().contains("so this is the sample.") }

fn truncated_save() -> Text {
  whole = json.encode(with_roads([2, 10]))
  whole.first_bytes(whole.size - 1)
}

fn start_from(text: Str) -> BrowserTab {
  tab = open_with(text, at: address_of("Clockwork Ghost"))
  tab.reload()
  tab
}

test "an unreadable save is offered through changes and reloads, until it's discarded" {
  tab = start_from(truncated_save())
  expect tally(tab) == "4 of 12" and says_sample(tab) and offered(tab) == truncated_save()
  tab.click("Mark as found")
  expect not says_sample(tab) and offered(tab) == truncated_save()
  tab.reload()
  expect tab.count(css(".lit")) == 8 and not says_sample(tab) and offered(tab) == truncated_save()

  tab.click("Discard it")
  tab.click("Cancel")
  expect offered(tab) == truncated_save()
  tab.click("Discard it")
  tab.click("Discard")
  expect offered(tab) is none
  tab.reload()
  expect offered(tab) is none and tab.count(css(".lit")) == 8
}

test "an unreadable save that's discarded at once leaves the sample" {
  tab = start_from(truncated_save())
  tab.click("Discard it")
  tab.click("Discard")
  expect tab.count(css(".lit")) == 4 and not tab.is_visible(role(:alert))
  tab.reload()
  expect tab.count(css(".lit")) == 4 and not tab.is_visible(role(:alert))
}

const damaged_saves: List<Text> = [`{"items":[{"id":1,"name":"Lóom 🧶"`, "\u{feff} rubbish\r\n", ""]

// The pages hear of a `damage` as it happens, and of `damage_while_closed` as they open.
type Event = damage | damage_while_closed | mark | undo | reload | decline | discard

// Opening a tab is slow, so this takes a few long walks.
test "whatever happens in two tabs, both offer the latest unreadable save" {
  set_time_limit(120s)

  var rng = random.new(u32(each(0..6))), latest: Text? = "rubbish"
  tabs = [start_from("rubbish"), open_tab(address_of("Clockwork Ghost"))]
  var events = Event.all.flat_map(event => List.filled(if event is :mark { 9 } else { 3 }, event))
  rng.shuffle(edit events)
  for event in events {
    tab = tabs[rng.below(2)]
    shown = tally(tab)
    match event {
      :damage | :damage_while_closed => {
        text = damaged_saves[rng.below(damaged_saves.size)]
        tab.store(:local, "museum", text)
        latest = text
        if event is :damage_while_closed {
          for it in tabs { it.reload() }
        }
      }
      :mark => {
        tab.click(if shown == "4 of 12" { "Mark as found" } else { "Mark as lost" })
        expect not tabs.any(it => says_sample(it))
      }
      :undo => if tab.is_enabled("Undo") { tab.click("Undo") }
      :reload => tab.reload()
      :decline | :discard => if latest is not none {
        tab.click("Discard it")
        tab.click(if event is :discard { "Discard" } else { "Cancel" })
        if event is :discard { latest = none }
        expect tally(tab) == shown
      }
    }

    for it in tabs {
      expect offered(it) == latest and (tally(it) == "4 of 12" or not says_sample(it))
    }
  }
}

test "with storage full, an unreadable save is kept, and discarding it keeps an unsaved change" {
  tab = start_from("rubbish")
  tab.set_storage_full(true)
  tab.click("Mark as found")
  expect offered(tab) == "rubbish" and not says_sample(tab)

  is_still_full = each(true, false)
  tab.set_storage_full(is_still_full)
  tab.click("Discard it")
  tab.click("Discard")
  expect offered(tab) is none and tally(tab) == "8 of 12" and tab.is_enabled("Undo")
  tab.reload()
  if is_still_full {
    expect tab.browser_messages() == ["Leave site?"]
  } else {
    expect tally(tab) == "8 of 12"
  }
}

test "of the copies that an earlier page left, the last is offered, and all are discarded" {
  tab = open_tab("/")
  tab.store(:local, "museum.unread", "copy 1")
  for number in 2..=10 { tab.store(:local, "museum.unread.{number}", "copy {number}") }

  expect offered(tab) == "copy 10"
  tab.click("Discard it")
  tab.click("Discard")
  expect offered(tab) is none
}

test "a question left open discards neither another tab's work nor a newer unreadable save" {
  (first, second) = (start_from("rubbish"), open_tab(address_of("Clockwork Ghost")))
  first.click("Discard it")
  second.click("Mark as found")
  newer: Text? = each(none, "more rubbish")
  if newer is some(text) { second.store(:local, "museum", text) }
  first.click("Discard")
  expect offered(first) == newer and tally(first) == "8 of 12" and tally(second) == "8 of 12"
}

test "an unreadable save that's the same as an older one is still the latest" {
  tab = open_tab(address_of("Clockwork Ghost"))
  for text in ["rubbish", "more rubbish", "rubbish"] {
    tab.store(:local, "museum", text)
    tab.reload()
    tab.click("Mark as found")
    expect offered(tab) == text
  }
}

test "an unreadable save that's too large to copy is still handed back" {
  set_time_limit(120s)

  large = "x".repeat(3_000_000)
  tab = start_from(large)

  // Measuring moves the test to a real browser, which keeps about five million letters.
  expect not tab.overflows_horizontally(css("html"))
  tab.click("Mark as found")
  expect tab.screen().contains("Your changes couldn't be saved")
  tab.reload()
  expect offered(tab) == large
}
