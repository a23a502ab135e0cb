// The bar along the top of the page.
import icons { Icon }
import text_search
import widgets/combobox
import ./address
import ./archive { Archive }
import ./collection
import ./editor
import ./history
import ./item { Item }
import ./naming
import ./symbols { ItemIcon }

pub view Masthead() {
  var shows_archive = false

  <header class="masthead dark">
    <h1><Icon name={icons.blocks}/>"Getting Old Code Running"</h1>
    <nav>
      <a href={address.explorer()} aria-current={if address.shows_explorer { "page" }}>
        "Explore"
      </a>
      <a href={address.catalogue()} aria-current={if address.shows_catalogue { "page" }}>
        "Catalogue"
      </a>
      <a href={address.search_plan()} aria-current={if address.shows_plan { "page" }}>
        "Search plan"
      </a>
    </nav>
    <div class="actions">
      <Finder/>
      <HistoryButtons/>
      <button
        class="ghost icon"
        aria-label="Your collection"
        data-tip="Download, open or start a collection"
        on.click={@shows_archive = true}
      >
        <Icon name={icons.folder_open}/>
      </button>
      <button on.click={editor.open_new()}><Icon name={icons.plus}/>"Add"</button>
    </div>
  </header>
  if @shows_archive { <Archive on.close={@shows_archive = false}/> }
}

view HistoryButtons() {
  <button
    class="ghost icon"
    aria-label="Undo"
    data-tip="Undo"
    disabled={not history.can_undo}
    on.click={collection.step_back()}
  >
    <Icon name={icons.undo_2}/>
  </button>
  <button
    class="ghost icon"
    aria-label="Redo"
    data-tip="Redo"
    disabled={not history.can_redo}
    on.click={collection.step_forward()}
  >
    <Icon name={icons.redo_2}/>
  </button>
}

// The item whose whole name was typed comes first, and then those whose names begin with it.
fn search_order(entry: Item, named: Item?, wanted: Str) -> (Bool, Bool, Text) {
  folded = text_search.fold(entry.name)
  (entry != named, not folded.starts_with(wanted), folded)
}

view Finder() {
  var typed = ""
  live wanted = text_search.fold(@typed.trim())
  live named = naming.find(collection.current, @typed)
  live matches = collection.current.items
    .filter(entry => entry == @named or text_search.contains(entry.name, @wanted))
    .sorted_by(entry => search_order(entry, @named, @wanted))

  <combobox.Combobox
    class="finder"
    aria-label="Center any item"
    placeholder="Center any item…"
    mode={:auto_highlight}
    text={@typed}
    options={@matches}
    on.input={@typed = value}
    on.pick={
      address.center(value.id)
      @typed = ""
    }
  >
    view row(entry) { <ItemIcon entry={entry}/> {entry.name} }
  </combobox.Combobox>
}
