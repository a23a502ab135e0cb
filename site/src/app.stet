import icons { Icon }
import site
import widgets/tooltips
import ./address
import ./centerpiece { Centerpiece }
import ./gallery { Gallery }
import ./wanted { MostWanted }

const config = site.Config { base: "./" }

view Page() {
  <div class="page">
    <header class="masthead dark">
      <h1><Icon name={icons.blocks}/>"Getting Old Code Running"</h1>
    </header>
    <Gallery/>
    <main class="explorer">
      if address.centered is some(subject) { <Centerpiece key={subject.id} subject={subject}/> }
      <MostWanted/>
    </main>
    <tooltips.Tooltips/>
  </div>
}
