import icons { Icon }
import site
import widgets/tabs
import widgets/toasts
import widgets/tooltips
import ./state/screens { Screen }
import ./state/session
import ./views/catalog_screen { CatalogScreen }
import ./views/compare_screen { CompareScreen }
import ./views/inputs_screen { InputsScreen }
import ./views/lineup { Lineup }
import ./views/orders_screen { OrdersScreen }
import ./views/run_bar { RunBar }

const config = site.Config { base: "./" }

task first_search { session.run() }

view Page() {
  <div>
    <header class="masthead">
      <span class="wordmark"><Icon name={icons.boxes}/>"Shipping Box Lineup"</span>
      <tabs.Tabs
        id="screens"
        aria-label="Screens"
        items={Screen.all}
        selected={screens.current}
        on.select={screens.show(value)}
      >
        view label(screen) { {screen.label} }
      </tabs.Tabs>
    </header>
    <main><tabs.Panel id="screens" class="screen"><CurrentScreen/></tabs.Panel></main>
    <RunBar/>
    <toasts.ToastList/>
    <tooltips.Tooltips/>
  </div>
}

view CurrentScreen() {
  if screens.current == :inputs {
    <InputsScreen/>
  } else if session.latest is some(report) {
    match screens.current {
      :lineup => <Lineup report={report}/>
      :orders => <OrdersScreen report={report} key={session.searches_done}/>
      :catalog => <CatalogScreen report={report}/>
      :compare => <CompareScreen report={report} key={session.searches_done}/>
      :inputs => {}
    }
  } else {
    <p class="empty">"The results will show here when a search has finished."</p>
  }
}
