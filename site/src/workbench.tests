import test_tabs { BrowserTab, css, open_tab, wait }
import ./browsing { add_translator, tally }
import ./helpers { address_of }

with test_tabs

test "the first exhibit's chain is drawn" {
  tab = open_tab("/")
  expect tab.texts(css(".block .title")) == [
    "Lantern 9", "Birdcage", "Slatemill", "Slatemill", "Paper Heron", "Quillpress", "Aesop",
    "Moth & Candle",
  ]
  expect tab.texts(css(".block .step")) == ["1", "3", "2", "2", "4", "5", "6", "7"]
  expect tab.texts(css("svg > g:nth-of-type(6) .foot"))
    == ["written in Slate", "writes Heron II code"]
  expect tab.texts(css(".block .detail"))[..3]
    == ["working machine", "imitates the Wren", "Slate → Lantern 9 code"]
  expect tab.count(css(".block.stuck")) == 0
}

test "a broken chain shows its gap, and has no steps" {
  tab = open_tab("/")
  tab.click("The Oracle, dark")
  expect tab.texts(css(".block.stuck .title")) == ["↻ Ouro", "Ouroboros", "The Oracle"]
  expect tab.count(css(".block .step")) == 0
}

// Each block's title and then its second line, from the floor up.
fn block_words(tab: BrowserTab) -> List<Text> { tab.texts(css(".block :is(.title, .detail)")) }

test "a gap says whether it's a machine or a translator that's missing" {
  expect block_words(open_tab(address_of("Orrery")))
    == ["Orrery", "none still works", "Any program", "whatever it does"]
  expect block_words(open_tab(address_of("Harbor Payroll")))
    == ["Tally", "no translator survives", "Harbor Payroll", "exhibit"]
}

test "a tool that's needed twice is stacked once, and has one step" {
  tab = open_tab("/")
  add_translator(tab, "Abacus", "Tally", "Quill", "Fable")
  expect tally(tab) == "5 of 12"
  expect block_words(tab).chunks(2).filter(it => it[0] == "Quillpress").map(it => it[1])
    == ["Quill → Heron II code", "← stacked as on the left"]

  steps = tab.texts(css(".steps strong"))
  expect steps.size == 7 and steps[4] == "Start Quillpress"
  expect steps.count(step => step == "Start Quillpress") == 1

  stacked = tab.bounding_box(css(".block .detail", text: "Quill → Heron II code"))
  expect stacked.x < tab.bounding_box(css(".block .detail", text: "← stacked as on the left")).x
}

test "a click on a block centers its item, and Back returns" {
  tab = open_tab("/")
  birdcage = css(".block .title", text: "Birdcage")

  // Measuring moves the test to a real browser, where a block has to be visible to be clicked.
  expect tab.bounding_box(birdcage).width > 40.0
  tab.click(birdcage)
  expect tab.texts(css(".block .title")) == ["Lantern 9", "Birdcage"]
  tab.back()
  expect tab.texts(css(".subject .title")) == ["Moth & Candle"]
  tab.press_in(css(".block:nth-of-type(1)"), "enter")
  expect tab.texts(css(".centerpiece h2")) == ["Lantern 9"]
}

test "each step cites the earlier ones that it rests on" {
  tab = open_tab("/")
  expect tab.texts(css(".steps strong")) == [
    "Switch on the Lantern 9", "Start Slatemill", "Start Birdcage", "Start Paper Heron",
    "Start Quillpress", "Start Aesop", "Run Moth & Candle",
  ]
  expect tab.texts(css(".steps small"))[3..] == [
    "It's written in Slate (step 2), and imitates the Heron II.",
    "It's written in Slate (step 2), and turns Quill into Heron II code (step 4).",
    "It's written in Wren code (step 3), and turns Fable into Quill (step 5).",
    "It's written in Fable (step 6). Aesop turns it into Quill. "
      + "Quillpress turns it into Heron II code. Paper Heron runs that.",
  ]
}

test "a break is explained" {
  tab = open_tab("/")
  tab.click("Evensong, dark")
  expect tab.texts(css(".breaks strong")) == ["The Orrery is gone"]
  tab.click("Harbor Payroll, dark")
  expect tab.texts(css(".breaks strong")) == ["Nothing reads Tally"]
  tab.click("Mirror Chess, dark")
  expect tab.texts(css(".breaks strong")) == ["Castor can't start itself"]
}

test "the tower is built a step at a time, from the machine up" {
  tab = open_tab("/")
  placed = css(".block:not(.ahead) .title")
  tab.click("Watch it build")
  expect tab.texts(placed) == ["Lantern 9"]
  wait(1.5s)
  expect tab.texts(placed) == ["Lantern 9", "Slatemill", "Slatemill"]
  wait(9s)
  expect tab.count(placed) == 8 and tab.is_visible("Watch it build")
}

test "picking a step stops the building there" {
  tab = open_tab("/")
  tab.click("Watch it build")
  tab.click(css(".steps strong", text: "Start Quillpress"))
  wait(20s)
  expect tab.texts(css(".block.ahead .title")) == ["Aesop", "Moth & Candle"]
  tab.click("Show it all")
  expect tab.count(css(".block.ahead")) == 0
}

test "moving on in the middle of the building shows the next chain whole" {
  tab = open_tab("/")
  tab.click("Watch it build")
  tab.click("Tide Tables, running")
  wait(2s)
  expect tab.count(css(".block.ahead")) == 0
}

test "a foot is drawn on the block that it needs, in that block's color" {
  tab = open_tab("/")
  (paper_heron, quillpress) = (".block:nth-of-type(5)", ".block:nth-of-type(6)")
  foot = "{quillpress} > g:nth-of-type(2)"
  expect tab.attribute(css(foot), "style") is some(style) and style.contains("--hue: 50")
  expect tab.attribute(css(paper_heron), "style") is some(style) and style.contains("--hue: 50")

  // Paper Heron is in the third column and the third row, so its socket is around (560, -156).
  expect tab.attribute(css("{paper_heron} .body"), "d") is some(path)
    and path.contains("L534 -156 L534 -146 L550 -146")
  expect tab.attribute(css("{foot} .band"), "d") is some(path)
    and path.contains("L550 -146 L534 -146 L534 -156")
}

test "an edit in the middle of the building shows the new chain whole" {
  tab = open_tab("/")
  tab.click("Watch it build")
  tab.click("Edit")
  tab.type("Written in", "Quill")
  tab.press("enter")
  wait(2s)
  expect tab.count(css(".steps li")) == 5 and tab.count(css(".block.ahead")) == 0
}
