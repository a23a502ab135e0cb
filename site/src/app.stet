import icons { Icon }
import site
import widgets/tooltips
import ./address
import ./gallery { Gallery }
import ./wanted { MostWanted }
import ./workbench { Workbench }

const config = site.Config { base: "./" }

view Page() {
  <div class="page">
    <header class="masthead dark">
      <h1><Icon name={icons.blocks}/>"Getting Old Code Running"</h1>
    </header>
    <Gallery/>
    <main class="explorer">
      if address.centered is some(subject) { <Workbench key={subject.id} subject={subject}/> }
      <MostWanted/>
    </main>
    <tooltips.Tooltips/>
  </div>
}
