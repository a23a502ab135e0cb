// The question of what to merge a language into.
import widgets/dialog
import ./address
import ./collection
import ./draft { Field }
import ./editor { CodeField }
import ./item { Item }

// The language as it was when the question opened.
var opened: Item? = none

pub fn open(language: Item) { @opened = language }

fn close() { @opened = none }

pub view Merger() {
  if @opened is some(language) { <MergeDialog language={language}/> }
}

view MergeDialog(language: Item) {
  var typed = ""
  var problem: Text? = none
  live choices = Field.written_in.choices(collection.current).filter(name => name != language.name)

  fn merge() {
    chosen = collection.merge(language, @typed) catch refusal {
      @problem = refusal.message
      return
    }

    close()
    address.center(chosen)
  }

  <dialog.AlertDialog class="merger hanging" aria-labelledby="merger-title" on.close={close()}>
    <form on.submit={merge()}>
      <h2 id="merger-title">"Merge {language.name}"</h2>
      <CodeField
        id="merge-into"
        label="Merge into"
        placeholder="A listed language or a machine's code"
        choices={@choices}
        typed={@typed}
        on.input={
          @typed = value
          @problem = none
        }
      />
      <p class="muted">
        "{language.name} leaves the catalogue, and every entry that names it will name your choice instead. Its note is added to that one's."
      </p>
      if @problem is some(message) { <p class="alert danger" role="alert">{message}</p> }
      <footer>
        <button type="button" on.click={close()}>"Cancel"</button>
        <button class="primary">"Merge"</button>
      </footer>
    </form>
  </dialog.AlertDialog>
}
