import site
import widgets/toasts
import widgets/tooltips
import ./address
import ./catalogue { Catalogue }
import ./centerpiece { Centerpiece }
import ./editor { Editor }
import ./gallery { Gallery }
import ./masthead { Masthead }
import ./wanted { MostWanted }

const config = site.Config { base: "./" }

view Page() {
  <div class="page">
    <Masthead/>
    <Gallery/>
    <main class="explorer">
      if address.centered is some(subject) { <Centerpiece key={subject.id} subject={subject}/> }
      if address.shows_catalogue { <Catalogue/> }
      <MostWanted/>
    </main>
    <Editor/>
    <toasts.ToastList/>
    <tooltips.Tooltips/>
  </div>
}
