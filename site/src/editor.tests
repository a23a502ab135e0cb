import test_tabs { css, open_tab, role }
import ./browsing { add_exhibit, open_with, scores }
import ./helpers { address_of, file_of }

with test_tabs

test "a new translator breaks the twins' circle" {
  tab = open_tab("/")
  tab.click("Add")
  tab.click("Translator")
  tab.type("Name", "Leda")
  tab.type("Translates from", "pol")
  tab.click(role(:option, "Pollux"))
  tab.type("Translates into", "Quill")
  tab.type("Written in", "Wren code")
  tab.click("Save")
  expect tab.is_visible("Mirror Chess came back to life.")

  tab.reload()
  expect tab.texts(css(".subject text"))
    == ["Leda", "Pollux → Quill", "written in Wren code", "writes Quill", "6"]
  expect tab.is_visible("Mirror Chess, running")
}

test "a new lost emulator takes its place in the ranking" {
  tab = open_tab("/")
  tab.click("Add")
  tab.click("Emulator")
  tab.type("Name", "Tin Sky")
  tab.type("Imitates", "Orrery")
  tab.type("Written in", "Slate")
  tab.click("It's lost")
  tab.click("Save")
  expect scores(tab)[..2] == ["4 Clockwork Ghost", "4 Tin Sky"]
}

test "an exhibit brings its new language with it, and one Undo takes both away" {
  tab = open_tab("/")
  tab.click("Add")
  tab.type("Name", "Sums")
  tab.type("Written in", "Yarn")
  tab.click("crown")
  expect tab.texts(css(".hint")) == ["“Yarn” is new, and will be added as a language."]
  tab.click("Save")
  expect tab.is_visible("Nothing reads Yarn") and tab.is_visible("4 of 13")
  tab.click("Edit")
  expect tab.attribute("crown", "aria-pressed") == "true"
  tab.click("Cancel")
  tab.click("Undo")
  expect tab.is_visible("4 of 12") and tab.is_disabled("Undo")
}

test "the form says that a new name in Imitates will be a machine that's gone" {
  tab = open_tab("/")
  tab.click("Add")
  tab.click("Emulator")
  tab.type("Imitates", "Spindle")
  expect tab.texts(css(".hint"))
    == ["“Spindle” is new, and will be added as a machine that's gone."]
}

test "a full catalogue refuses another item, and the form keeps what was typed" {
  set_time_limit(120s)

  tab = open_with(file_of(List.filled_by(500, id => Item { id, name: "{id}", role: :language })))
  tab.click("Add")
  tab.click("Language")
  tab.type("Name", "Yarn")
  tab.click("Save")
  expect tab.texts(role(:alert)) == ["The catalogue is full. It holds 500 items."]
  expect tab.value("Name") == "Yarn"
}

test "a mistake keeps what was typed, and Cancel forgets it" {
  tab = open_tab("/")
  tab.click("Add")
  tab.type("Name", "Sums")
  tab.click("Save")
  expect tab.is_visible("Fill in “Written in”.") and tab.value("Name") == "Sums"
  tab.type("Written in", "Yarn")
  expect not tab.is_visible("Fill in “Written in”.")
  tab.click("Cancel")
  expect tab.is_disabled("Undo")
  tab.click("Add")
  expect tab.value("Name") == "" and tab.value("Written in") == ""
}

test "a translator that's rewritten in its own language stops working" {
  tab = open_tab(address_of("Aesop"))
  tab.click("Edit")
  tab.type("Written in", "Fable")
  tab.click("Save")
  expect tab.is_visible("Fable can't start itself") and tab.is_visible("Moth & Candle went dark.")
}

test "a tool can be removed and brought back, but a language that's in use stays" {
  tab = open_tab(address_of("Canticle"))
  tab.click("Edit")
  tab.click("Remove")
  expect tab.is_visible(
    "Canticle can't be removed while it's named by Evensong, Cantor and Plainsong."
  )

  tab.visit(address_of("Birdcage"))
  tab.click("Edit")
  tab.click("Remove")
  expect tab.is_visible("2 of 12")
  tab.click("Undo")
  expect tab.is_visible("4 of 12") and tab.texts(css(".centerpiece h2")) == ["Birdcage"]
}

test "a form that was left open doesn't overwrite another tab's change" {
  (first, second) = (open_tab(address_of("First Egg")), open_tab(address_of("First Egg")))
  first.click("Edit")
  second.click("Mark as found")
  first.click("Save")
  expect first.is_visible("This entry has changed in another tab. Cancel, and open it again.")
  expect second.is_visible("6 of 12")
}

test "a form that was left open doesn't remove the item that has taken its place" {
  (first, second) = (open_tab(address_of("First Egg")), open_tab(address_of("First Egg")))
  first.click("Edit")
  second.click("Edit")
  second.click("Remove")
  add_exhibit(second, "Sums")
  first.click("Remove")
  expect second.is_visible("Sums, running")
  expect first.is_visible("This entry has changed in another tab. Cancel, and open it again.")
}

test "a form that was left open doesn't part an exhibit from its renamed language" {
  (first, second) = (open_tab(address_of("Moth & Candle")), open_tab(address_of("Fable")))
  first.click("Edit")
  first.type("Note", "On loan.")
  second.click("Edit")
  second.type("Name", "Parable")
  second.click("Save")
  first.click("Save")
  expect second.is_visible("Moth & Candle, running")
  expect first.is_visible("This entry has changed in another tab. Cancel, and open it again.")
  expect first.value("Note") == "On loan."
}

test "Escape in a field with no suggestions doesn't throw the entry away" {
  tab = open_tab("/")
  tab.click("Add")
  tab.type("Note", "Found in a drawer.")
  tab.type("Written in", "Yarn")
  tab.press("escape")
  tab.click("Keep editing")
  expect tab.value("Note") == "Found in a drawer."
  tab.press("escape")
  tab.click("Discard")
  expect tab.count(css("dialog")) == 0 and tab.is_disabled("Undo")
}

type Alteration = name | code | picture | mark | note
type Accident = escape | escape_again_and_again | reload | back

test "whatever has been entered survives any accident" {
  set_time_limit(120s)

  (alteration, accident) = (each(Alteration.all), each(Accident.all))
  tab = open_tab("/")
  tab.click(if alteration is :picture { "Evensong, dark" } else { css(".wanted li:first-child a") })
  tab.click("Edit")
  match alteration {
    :name => tab.type("Name", "Bobbin")
    :code => tab.type("Written in", "Yarn")
    :picture => tab.click("crown")
    :mark => tab.click("It's lost")
    :note => tab.type("Note", "On loan.")
  }

  match accident {
    :escape => tab.press("escape")
    :escape_again_and_again => for _ in 0..4 { tab.press("escape") }
    :back => tab.back()
    :reload => {
      // A test's tab always agrees to leave, so all that it can show is that it was asked.
      tab.reload()
      expect tab.browser_messages() == ["Leave site?"]
      return
    }
  }

  if tab.is_visible("Keep editing") { tab.click("Keep editing") }
  tab.press_in("Name", "enter")
  expect tab.is_enabled("Undo")
}

test "an untouched form closes without a question" {
  tab = open_tab("/")
  tab.click(each("Add", "Edit"))
  if each(true, false) { tab.press("escape") } else { tab.reload() }
  expect tab.count(css("dialog")) == 0 and tab.browser_messages().is_empty()
}
