import test_tabs { css, open_tab }

with test_tabs

test "the catalogue describes each item, and leads to its chain" {
  tab = open_tab("/")
  tab.click(css("nav a", text: "Catalogue"))
  tab.type(css(".catalogue input[type=search]"), "bellwether")
  expect tab.texts(css("tbody td")).chunks(5).map(row => row[..4].join(" | ")) == [
    "Bellwether | Machine | Runs Bellwether code | Gone",
    "Reckoner | Translator | Turns Tally into Bellwether code, written in Slate | Lost",
    "Sheepskin | Emulator | Imitates the Bellwether, written in Wren code | Lost",
  ]
  tab.click(css("tbody a", text: "Reckoner"))
  expect tab.texts(css(".subject .title")) == ["Reckoner"]
}

test "a row follows its edits, and goes when it's removed" {
  tab = open_tab("/?show=catalogue")
  tab.click("Edit Fable")
  tab.type("Name", "Parable")
  tab.click("Save")
  expect tab.is_visible("Turns Parable into Quill, written in Wren code")
  tab.click("Edit Aesop")
  tab.click("Remove")
  expect tab.texts(css("tbody a"))[0] == "Bellwether"
}
