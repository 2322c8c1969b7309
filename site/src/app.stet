import icons { Icon }
import site
import ./state/session
import ./views/lineup { Lineup }

const config = site.Config { base: "./" }

task first_search { session.run() }

view Page() {
  <div class="app">
    <header class="masthead">
      <span class="wordmark"><Icon name={icons.boxes}/>"Shipping Box Lineup"</span>
    </header>
    <main class="screen">
      if session.latest is some(report) { <Lineup report={report}/> }
    </main>
  </div>
}
