// However an item is named, the page fits the window.
import test_tabs { BrowserTab, css, open_tab, wait }
import ./browsing { center, fits, is_within }
import ./helpers { address_of, file_of }
import ./item { Item }
import ./sample

with test_tabs

test "on a phone, a long name with no spaces pushes nothing off the screen" {
  tab = open_tab("/")
  tab.resize(390, 800)
  tab.click("Add")
  tab.click("Translator")
  tab.type("Name", "LOOM_TO_SLATE_CROSS_COMPILER_V2")
  tab.type("Translates from", "Loom")
  tab.type("Translates into", "Slate")
  tab.type("Written in", "Slate")
  tab.press_in("It's lost", "space")
  tab.press_in("Name", "enter")
  tab.click("Tartan Maker, dark")
  expect tab.texts(css(".ways li")).has("LOOM_TO_SLATE_CROSS_COMPILER_V2 Lost")
  expect not tab.overflows_horizontally(css("html")) and is_within(tab, ".ways .badge", 390)

  tab.click("Add")
  tab.type("Name", "HARBOR_PAYROLL_FINAL_VERSION_1968_COPY")
  tab.type("Written in", "Loom")
  tab.press_in("Name", "enter")
  tab.visit(address_of("Loom"))
  expect tab.texts(css(".exhibits li")).has("HARBOR_PAYROLL_FINAL_VERSION_1968_COPY")
  expect not tab.overflows_horizontally(css("html"))
}

// Each has 38 characters: one word, two words, spaces that mustn't break, and emoji that are joined
// so that they can't be broken at all.
const stems: List<Text> = [
  "W".repeat(38),
  "WWWWWWWWWWWWWWWWWW ".repeat(2),
  "W\u{a0}".repeat(19),
  "WW" + "🧶\u{200d}".repeat(18),
]

// The sample, with each item's id after `stem` for its name. Its lost tools are given up if their
// ids are odd, which gives them a second badge.
fn open_renamed(stem: Str, width: Int) -> BrowserTab {
  items = sample.collection().items.map(entry => Item {
    ..entry,
    name: "{stem}{entry.id.zero_pad(2)}",
    is_given_up: entry.is_lost_tool() and entry.id % 2 == 1,
  })

  tab = open_tab("/")
  tab.resize(width, 800)
  tab.store(:local, "museum", file_of(items))
  tab
}

fn center_by_id(tab: BrowserTab, id: Int) {
  center(tab, id.zero_pad(2))
  expect tab.texts(css(".centerpiece h2"))[0].ends_with(id.zero_pad(2))
}

test "with the longest names, a phone fits any item, and its last mended chain" {
  set_time_limit(120s)

  (width, quarter) = (each(320, 390), each(0..4))
  tab = open_renamed(stems[0], width)
  for entry in sample.collection().items.filter(it => it.id % 4 == quarter) {
    center_by_id(tab, entry.id)
    expect fits(tab, width)
    if tab.count(css("[role=tab]")) > 0 {
      tab.click(css("[role=tab]:last-child"))
      expect fits(tab, width)
    }
  }
}

// At 704 and 992 pixels the layout has just changed, and has least room.
test "with any long names, every screen, dialog and message fits any window" {
  set_time_limit(120s)

  (stem, width) = (each(stems), each(320, 390, 704, 992, 1280))
  tab = open_renamed(stem, width)
  for link in ["Catalogue", "Next page", "Search plan", "6"] {
    tab.click(link)
    expect fits(tab, width)
  }

  // These are a machine that's gone, an exhibit that runs, one with three tabs and a lost tool.
  for id in [3, 15, 22, 35] {
    center_by_id(tab, id)
    expect fits(tab, width)
  }

  // The first hover may scroll the page, which closes its tooltip.
  for place in [2, 1] {
    tab.hover(css(".wanted li:first-child .revives > span:nth-child({place})"))
    wait(1s)
  }

  expect tab.is_visible(css("[role=tooltip]")) and fits(tab, width)
  tab.click("Mark as found")
  expect tab.screen().contains("came back to life") and fits(tab, width)
  tab.click("Dismiss")
  tab.type("Center any item", "W")
  expect fits(tab, width)

  center_by_id(tab, 9)
  tab.click("Merge into…")
  tab.type("Merge into", "W")
  expect fits(tab, width)
  tab.press("enter")
  expect tab.is_visible(css("dialog .alert")) and fits(tab, width)
  tab.click("Cancel")
  for button in ["Edit", "Remove"] { tab.click(button) }
  expect tab.is_visible(css("dialog .alert")) and fits(tab, width)
  tab.click("Cancel")

  tab.click("Add")
  tab.paste("Written in", "{stem}99")
  expect tab.is_visible(css(".hint")) and fits(tab, width)
}
