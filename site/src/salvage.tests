// What the page does with a save that can't be read.
import json
import random
import test_tabs { BrowserTab, css, open_tab, role, wait }
import ./browsing { open_with, tally }
import ./helpers { address_of, with_roads }

with test_tabs

// The text that the page hands back, if it offers one.
fn offered(tab: BrowserTab) -> Text? {
  if not tab.is_visible("Download the unreadable copy") { return none }

  // The browser drops a page's eleventh download in a burst.
  wait(1s)
  count = tab.downloads().size
  tab.click("Download the unreadable copy")
  tab.downloads()[count].text()
}

fn says_sample(tab: BrowserTab) -> Bool { tab.screen().contains("so this is the sample.") }

fn truncated_save() -> Text {
  whole = json.encode(with_roads([2, 10]))
  whole.first_bytes(whole.size - 1)
}

fn start_from(text: Str) -> BrowserTab {
  tab = open_with(text, at: address_of("Clockwork Ghost"))
  tab.reload()
  tab
}

test "the page says so if what it saved can't be read" {
  tab = open_with("rubbish")
  tab.reload()
  expect tab.has_text(role(:alert), "couldn't be read") and tab.is_visible("4 of 12")
}

test "an unreadable save is offered through changes and reloads, until it's discarded" {
  tab = start_from(truncated_save())
  expect tally(tab) == "4 of 12" and says_sample(tab) and offered(tab) == truncated_save()
  tab.click("Mark as found")
  expect not says_sample(tab) and offered(tab) == truncated_save()
  tab.reload()
  expect tab.count(css(".lit")) == 8 and not says_sample(tab) and offered(tab) == truncated_save()

  tab.click("Discard it")
  tab.click("Cancel")
  expect offered(tab) == truncated_save()
  tab.click("Discard it")
  tab.click("Discard")
  expect offered(tab) is none
  tab.reload()
  expect offered(tab) is none and tab.count(css(".lit")) == 8
}

test "an unreadable save that's discarded at once leaves the sample" {
  tab = start_from(truncated_save())
  tab.click("Discard it")
  tab.click("Discard")
  expect tab.count(css(".lit")) == 4 and not tab.is_visible(role(:alert))
  tab.reload()
  expect tab.count(css(".lit")) == 4 and not tab.is_visible(role(:alert))
}

const damaged_saves: List<Text> = [`{"items":[{"id":1,"name":"Lóom 🧶"`, "\u{feff} rubbish\r\n", ""]

// The pages hear of a `damage` as it happens, and of `damage_while_closed` as they open.
type Event = damage | damage_while_closed | mark | undo | reload | decline | discard

// Opening a tab is slow, so this takes a few long walks.
test "whatever happens in two tabs, both offer the latest unreadable save" {
  set_time_limit(120s)

  var rng = random.new(u32(each(0..6))), latest: Text? = "rubbish"
  tabs = [start_from("rubbish"), open_tab(address_of("Clockwork Ghost"))]
  var events = Event.all.flat_map(event => List.filled(if event is :mark { 9 } else { 3 }, event))
  rng.shuffle(edit events)
  for event in events {
    tab = tabs[rng.below(2)]
    shown = tally(tab)
    match event {
      :damage | :damage_while_closed => {
        text = damaged_saves[rng.below(damaged_saves.size)]
        tab.store(:local, "museum", text)
        latest = text
        if event is :damage_while_closed {
          for it in tabs { it.reload() }
        }
      }
      :mark => {
        tab.click(if shown == "4 of 12" { "Mark as found" } else { "Mark as lost" })
        expect not tabs.any(it => says_sample(it))
      }
      :undo => if tab.is_enabled("Undo") { tab.click("Undo") }
      :reload => tab.reload()
      :decline | :discard => if latest is not none {
        tab.click("Discard it")
        tab.click(if event is :discard { "Discard" } else { "Cancel" })
        if event is :discard { latest = none }
        expect tally(tab) == shown
      }
    }

    for it in tabs {
      expect offered(it) == latest and (tally(it) == "4 of 12" or not says_sample(it))
    }
  }
}

test "with storage full, an unreadable save is kept, and discarding it keeps an unsaved change" {
  tab = start_from("rubbish")
  tab.set_storage_full(true)
  tab.click("Mark as found")
  expect offered(tab) == "rubbish" and not says_sample(tab)

  is_still_full = each(true, false)
  tab.set_storage_full(is_still_full)
  tab.click("Discard it")
  tab.click("Discard")
  expect offered(tab) is none and tally(tab) == "8 of 12" and tab.is_enabled("Undo")
  tab.reload()
  if is_still_full {
    expect tab.browser_messages() == ["Leave site?"]
  } else {
    expect tally(tab) == "8 of 12"
  }
}

test "of the copies that an earlier page left, the last is offered, and all are discarded" {
  tab = open_tab("/")
  tab.store(:local, "museum.unread", "copy 1")
  for number in 2..=10 { tab.store(:local, "museum.unread.{number}", "copy {number}") }

  expect offered(tab) == "copy 10"
  tab.click("Discard it")
  tab.click("Discard")
  expect offered(tab) is none
}

test "a question left open discards neither another tab's work nor a newer unreadable save" {
  (first, second) = (start_from("rubbish"), open_tab(address_of("Clockwork Ghost")))
  first.click("Discard it")
  second.click("Mark as found")
  newer: Text? = each(none, "more rubbish")
  if newer is some(text) { second.store(:local, "museum", text) }
  first.click("Discard")
  expect offered(first) == newer and tally(first) == "8 of 12" and tally(second) == "8 of 12"
}

test "an unreadable save that's the same as an older one is still the latest" {
  tab = open_tab(address_of("Clockwork Ghost"))
  for text in ["rubbish", "more rubbish", "rubbish"] {
    tab.store(:local, "museum", text)
    tab.reload()
    tab.click("Mark as found")
    expect offered(tab) == text
  }
}

test "an unreadable save that's too large to copy is still handed back" {
  set_time_limit(120s)

  large = "x".repeat(3_000_000)
  tab = start_from(large)

  // Measuring moves the test to a real browser, which keeps about five million letters.
  expect not tab.overflows_horizontally(css("html"))
  tab.click("Mark as found")
  expect tab.screen().contains("Your changes couldn't be saved")
  tab.reload()
  expect offered(tab) == large
}
