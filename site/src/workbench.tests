import test_tabs { css, open_tab }

with test_tabs

test "the first exhibit's chain is drawn" {
  tab = open_tab("/")
  expect tab.texts(css(".block .title")) == [
    "Lantern 9", "Birdcage", "Slatemill", "Slatemill", "Paper Heron", "Quillpress", "Aesop",
    "Moth & Candle",
  ]
  expect tab.texts(css(".block .step")) == ["1", "3", "2", "2", "4", "5", "6", "7"]
  expect tab.texts(css("svg > g:nth-of-type(6) .foot"))
    == ["written in Slate", "writes Heron II code"]
  expect tab.count(css(".block.stuck")) == 0
}

test "a broken chain shows its gap, and has no steps" {
  tab = open_tab("/")
  tab.click("The Oracle, dark")
  expect tab.texts(css(".block.stuck .title")) == ["↻ Ouro", "Ouroboros", "The Oracle"]
  expect tab.count(css(".block .step")) == 0
}

test "a click on a block centers its item, and Back returns" {
  tab = open_tab("/")
  birdcage = css(".block .title", text: "Birdcage")

  // Measuring moves the test to a real browser, where a block has to be visible to be clicked.
  expect tab.bounding_box(birdcage).width > 40.0
  tab.click(birdcage)
  expect tab.texts(css(".block .title")) == ["Lantern 9", "Birdcage"]
  tab.back()
  expect tab.texts(css(".subject .title")) == ["Moth & Candle"]
}
