// The steps and readings that several files' page tests share.
import json
import test_tabs { BrowserTab, css, open_tab }
import ./museum { Museum }

// The page takes in `save` as it would another tab's. Reload to have it start from that.
pub fn open_with(save: Str, at: Str = "/") -> BrowserTab {
  tab = open_tab(at)
  tab.store(:local, "museum", save)
  tab
}

pub fn center(tab: BrowserTab, name: Str) {
  tab.type("Center any item", name)
  tab.press("enter")
}

pub fn add_exhibit(tab: BrowserTab, name: Str, written_in: Str = "Slate") {
  tab.click("Add")
  tab.type("Name", name)
  tab.type("Written in", written_in)
  tab.press("enter")
}

pub fn add_translator(tab: BrowserTab, name: Str, from: Str, to: Str, written_in: Str) {
  tab.click("Add")
  tab.click("Translator")
  tab.type("Name", name)
  tab.type("Translates from", from)
  tab.type("Translates into", to)
  tab.type("Written in", written_in)
  tab.press("enter")
}

// Opens a file, by dropping it on the collection's dialog.
pub fn drop(tab: BrowserTab, contents: [u8]) {
  tab.add_file("collection.json", "application/json", contents)
  tab.click("Your collection")
  tab.drop_files(css(".drop-zone"), ["collection.json"])
}

// As in "4 of 12".
pub fn tally(tab: BrowserTab) -> Text { tab.texts(css(".tally strong"))[0] }

// The rows of Most wanted, as in "4 Clockwork Ghost".
pub fn scores(tab: BrowserTab) -> List<Text> {
  tab.texts(css(".wanted :is(.score, strong)")).chunks(2).map(row => row.join(" "))
}

// It's none if the browser has no save, or one that can't be read.
pub fn stored(tab: BrowserTab) -> Museum? {
  json.try_decode<Museum>(try tab.stored(:local, "museum"))
}

pub fn is_within(tab: BrowserTab, selector: Str, width: Int) -> Bool {
  tab.bounding_boxes(css(selector)).all(box => 0.0 <= box.x and box.x + box.width <= F64(width))
}

// Nothing scrolls sideways, whether that's the page, its table, its tabs or a dialog. Every badge
// and button is in the window. On a wide screen, the gallery is one row that's meant to scroll.
pub fn fits(tab: BrowserTab, width: Int) -> Bool {
  boxes = "html, main :is(article, aside, section, ul, ol, [role=region], [role=tablist]), dialog"
  not tab.overflows_horizontally(css("{boxes}, [role=listbox]"))
    and (width >= 704 or not tab.overflows_horizontally(css(".gallery ul")))
    and is_within(tab, ".badge, button, .item-link, dialog, [role=option], [role=tooltip]", width)
}
