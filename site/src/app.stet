import icons { Icon }
import site
import ./views/drill { Drill }

const config = site.Config { base: "./" }

view Page() {
  <div class="page">
    <header class="masthead">
      <h1><Icon name={icons.radio_tower}/>"Decibels at the Roadside"</h1>
    </header>
    <main><Drill/></main>
  </div>
}
