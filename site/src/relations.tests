import test_tabs { css, open_tab }
import ./helpers { address_of }

with test_tabs

fn effect_of(name: Str) -> List<Text> {
  open_tab(address_of(name)).texts(css(".effect h3 + p, .effect .exhibits li"))
}

test "a translator needs a way to run itself, and a way to run what it writes" {
  tab = open_tab(address_of("Shuttle"))
  expect tab.texts(css(".needs p, .needs li")) == [
    "A way to run Quill. The catalogue lists 1:",
    "Quillpress Usable",
    "A way to run Orrery code. The catalogue lists 2:",
    "Orrery Gone",
    "Clockwork Ghost Lost",
  ]
}

test "a lost tool shows all that it would bring back, and leads to those chains" {
  tab = open_tab(address_of("Clockwork Ghost"))
  revived: List<Text> = ["Star Almanac", "Tartan Maker", "Love Letters", "Evensong"]
  expect tab.is_visible("Finding it, and nothing else, would revive 4 exhibits.")
  expect tab.texts(css(".effect .exhibits li")) == revived
  expect tab.texts(css(".gallery .promised")) == revived
  expect tab.texts(css(".others li")) == ["Orrery", "Loom", "Canticle", "Shuttle", "Cantor"]

  tab.click(css(".effect a", text: "Evensong"))
  expect tab.texts(css(".block.lost .title")) == ["Clockwork Ghost"]
}

test "whatever is out of use says what it would revive" {
  expect effect_of("Ouroboros II") == ["Finding it, and nothing else, would revive no exhibit."]
  expect effect_of("Ouroboros")
    == ["Getting Ouro to run would revive 2 exhibits.", "The Oracle", "Endless Garden"]
  expect effect_of("Pollux") == ["Getting Pollux to run would revive 1 exhibit.", "Mirror Chess"]
  expect effect_of("Love Letters")[0] == "Getting Loom to run would revive 3 exhibits."
  expect effect_of("Orrery")[0] == "A working Orrery would revive 4 exhibits."
  expect effect_of("Wren") == ["A working Wren would revive no exhibit."]
}

test "whatever is in use says what would go dark without it" {
  expect effect_of("Birdcage")
    == ["Without it, 2 exhibits would go dark.", "Moth & Candle", "Pocket Pond"]
  expect effect_of("Lantern 9")[0] == "Without it, 4 exhibits would go dark."
  expect effect_of("Slate")[0] == "If Slate stopped running, 3 exhibits would go dark."
}

test "a tool isn't said to keep alive what another could run" {
  open_tab(address_of("Unraveler")).click("Mark as found")
  open_tab(address_of("Clockwork Ghost")).click("Mark as found")
  expect effect_of("Unraveler") == ["Without it, no exhibit would go dark."]
  expect effect_of("Clockwork Ghost") == ["Without it, 1 exhibit would go dark.", "Star Almanac"]
}

test "a survivor also lists the codes and tools that would fall out of use" {
  tab = open_tab(address_of("Birdcage"))
  expect tab.texts(css(".effect .muted, .effect .others li"))
    == ["These would fall out of use:", "Wren", "Fable", "Aesop"]
}
