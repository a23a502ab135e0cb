import test_tabs { BrowserTab, css, open_tab }

with test_tabs

// Whether the centered block has one name, then its arrow and then the other, from left to right.
fn is_in_order(tab: BrowserTab) -> Bool {
  [reads, arrow, writes] = tab.bounding_boxes(css(".subject .detail tspan")) else return false
  middle = arrow.x + arrow.width / 2.0
  reads.x + reads.width < middle < writes.x
}

test "a translator's arrow points at what it writes, between names that go right to left" {
  tab = open_tab("/")
  tab.click("Add")
  tab.click("Translator")
  tab.type("Name", "Scribe")
  tab.type("Translates from", "אלף")
  tab.type("Translates into", "בית")
  tab.type("Written in", "Slate")
  tab.press_in("Name", "enter")
  expect tab.texts(css(".subject .detail tspan")) == ["אלף", "→", "בית"] and is_in_order(tab)

  tab.click(css(".block .title", text: "Slatemill"))
  expect tab.texts(css(".subject .detail")) == ["Slate → Lantern 9 code"] and is_in_order(tab)
}
