// The bar along the top of the page.
import icons { Icon }
import ./collection
import ./editor

pub view Masthead() {
  <header class="masthead dark">
    <h1><Icon name={icons.blocks}/>"Getting Old Code Running"</h1>
    <div class="actions">
      <HistoryButtons/>
      <button on.click={editor.open_new()}><Icon name={icons.plus}/>"Add"</button>
    </div>
  </header>
}

view HistoryButtons() {
  <button
    class="ghost icon"
    aria-label="Undo"
    data-tip="Undo"
    disabled={not collection.can_undo}
    on.click={collection.step_back()}
  >
    <Icon name={icons.undo_2}/>
  </button>
  <button
    class="ghost icon"
    aria-label="Redo"
    data-tip="Redo"
    disabled={not collection.can_redo}
    on.click={collection.step_forward()}
  >
    <Icon name={icons.redo_2}/>
  </button>
}
