import router
import site
import widgets/dialog
import widgets/toasts
import widgets/tooltips
import ./address
import ./catalogue { Catalogue }
import ./centerpiece { Centerpiece }
import ./editor { Editor }
import ./gallery { Gallery }
import ./masthead { Masthead }
import ./merger { Merger }
import ./planner { Planner }
import ./salvage { Salvage }
import ./saving
import ./unreadable
import ./unsaved { UnsavedWarning }
import ./wanted { MostWanted }

const config = site.Config { base: "./" }

// An unreadable save is only discarded once the curator has agreed.
claim before unreadable.erase() { dialog.confirm returned true }

// The collection is only saved in one place, after a look for another tab's save.
claim never uses Storage.set except [saving.keep, unreadable.erase]
claim before saving.keep(_) { saving.catch_up called }

// No move is stopped in order to be made again, since Chromium then loses presses of Back.
claim never uses router.Screens.next_held_move

view Page() {
  <div class="page">
    if not saving.is_saved { <UnsavedWarning/> }
    <Masthead/>
    <Gallery/>
    if saving.has_unreadable { <Salvage/> }
    <main class="explorer">
      if address.shows_catalogue {
        <Catalogue/>
      } else if address.shows_plan {
        <Planner/>
      } else if address.centered is some(subject) {
        <Centerpiece key={subject.id} subject={subject}/>
      } else {
        <EmptyMuseum/>
      }
      <MostWanted/>
    </main>
    <Editor/>
    <Merger/>
    <dialog.ConfirmDialog/>
    <toasts.ToastList class="news"/>
    <tooltips.Tooltips/>
  </div>
}

view EmptyMuseum() {
  <section class="empty">
    <h2>"An empty museum"</h2>
    <p>"Every chain stands on a machine that still works, so begin with one of those."</p>
    <button class="primary" on.click={editor.open_new(kind: :machine)}>"Add a machine"</button>
  </section>
}
