import site
import widgets/dialog
import widgets/toasts
import widgets/tooltips
import ./address
import ./catalogue { Catalogue }
import ./centerpiece { Centerpiece }
import ./collection
import ./editor { Editor }
import ./gallery { Gallery }
import ./masthead { Masthead }
import ./wanted { MostWanted }

const config = site.Config { base: "./" }

view Page() {
  <div class="page">
    <Masthead/>
    <Gallery/>
    if collection.is_unreadable {
      <p class="alert warning" role="alert">
        "The collection that was saved in this browser couldn't be read, so this is the sample."
      </p>
    }
    <main class="explorer">
      if address.shows_catalogue {
        <Catalogue/>
      } else if address.centered is some(subject) {
        <Centerpiece key={subject.id} subject={subject}/>
      } else {
        <EmptyMuseum/>
      }
      <MostWanted/>
    </main>
    <Editor/>
    <dialog.ConfirmDialog/>
    <toasts.ToastList/>
    <tooltips.Tooltips/>
  </div>
}

view EmptyMuseum() {
  <section class="empty">
    <h2>"An empty museum"</h2>
    <p>"Every chain stands on a machine that still works, so begin with one of those."</p>
    <button class="primary" on.click={editor.open_new(kind: :machine)}>"Add a machine"</button>
  </section>
}
