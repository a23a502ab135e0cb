// However an item is named, the page fits the window.
import test_tabs { BrowserTab, css, open_tab }
import ./helpers { address_of }

with test_tabs

fn is_within(tab: BrowserTab, selector: Str, width: Int) -> Bool {
  tab.bounding_boxes(css(selector)).all(box => 0.0 <= box.x and box.x + box.width <= F64(width))
}

test "on a phone, a long name with no spaces pushes nothing off the screen" {
  tab = open_tab("/")
  tab.resize(390, 800)
  tab.click("Add")
  tab.click("Translator")
  tab.type("Name", "LOOM_TO_SLATE_CROSS_COMPILER_V2")
  tab.type("Translates from", "Loom")
  tab.type("Translates into", "Slate")
  tab.type("Written in", "Slate")
  tab.press_in("It's lost", "space")
  tab.press_in("Name", "enter")
  tab.click("Tartan Maker, dark")
  expect tab.texts(css(".ways li")).has("LOOM_TO_SLATE_CROSS_COMPILER_V2 Lost")
  expect not tab.overflows_horizontally(css("html")) and is_within(tab, ".ways .badge", 390)

  tab.click("Add")
  tab.type("Name", "HARBOR_PAYROLL_FINAL_VERSION_1968_COPY")
  tab.type("Written in", "Loom")
  tab.press_in("Name", "enter")
  tab.visit(address_of("Loom"))
  expect tab.texts(css(".exhibits li")).has("HARBOR_PAYROLL_FINAL_VERSION_1968_COPY")
  expect not tab.overflows_horizontally(css("html"))
}
