import icons { Icon }
import site
import widgets/tooltips
import ./map/diagram { Diagram }
import ./picks { PickBar }

const config = site.Config { base: "./" }

view Page() {
  <div class="app">
    <Masthead/>
    <main>
      <section class="map" aria-label="Road diagram">
        <PickBar/>
        <Diagram/>
      </section>
    </main>
    <tooltips.Tooltips/>
  </div>
}

view Masthead() {
  <header class="masthead">
    <span class="logo"><Icon name={icons.split}/></span>
    <hgroup>
      <h1>"Who Uses This Stretch"</h1>
      <p>"A made-up weekday on the Dunmere toll motorway"</p>
    </hgroup>
  </header>
}
