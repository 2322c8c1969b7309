// Stays in sight whenever the figures on the page don't answer what staff are now asking.
import ../rules/capacity { TooLarge }
import ../state/choosing
import ../state/entries
import ../state/screens
import ../state/session

pub view RunBar() {
  if session.run.running {
    <aside class="run-bar" aria-label="Search">
      <p role="status">
        if session.percent_done < 100 {
          "Trying the orders in each box…"
        } else {
          "Comparing lineups…"
        }
      </p>
      <progress aria-label="Progress" max="100" value={session.percent_done}></progress>
      // This takes the place of the button that starts a search, so it gets the end of a double
      // click.
      <button on.click={if event.click_count < 2 { session.cancel() }}>
        "Stop"
      </button>
    </aside>
  } else if not entries.reading.is_ready() {
    <aside class="run-bar" aria-label="Search">
      <p role="status">
        if entries.reading.too_large is some(store) {
          {refusal(store)}
        } else {
          "A search needs all four tables, with no problems."
        }
      </p>
      if screens.current != :inputs {
        <button on.click={screens.show(:inputs)}>"Go to the tables"</button>
      }
    </aside>
  } else if session.has_new_data {
    <aside class="run-bar" aria-label="Search">
      <p role="status">"This data hasn't been searched yet."</p>
      <button class="primary" on.click={session.run()}>"Run the search"</button>
    </aside>
  } else if session.latest is some(report)
      and not report.findings.request.choices.is_same_as(choosing.current) {
    <aside class="run-bar" aria-label="Search">
      <p role="status">"See what your changes would cost."</p>
      discarded = choosing.without_own_changes(report.findings.request.choices)
      if not discarded.is_same_as(choosing.current) {
        <button class="ghost" on.click={choosing.set(discarded)}>"Discard"</button>
      }
      <button class="primary" on.click={session.run()}>"Run the search"</button>
    </aside>
  }
}

fn refusal(store: TooLarge) -> Text {
  orders = store.different_orders.with_noun("different order", "different orders")
  var text =
    "This store is too large to search, with {orders} and {store.boxes.with_noun("box", "boxes")}. "
  text += "Cut down the past orders"
  if store.most_boxes > 0 {
    text += ", or the catalog to {store.most_boxes.with_noun("box", "boxes")}"
  }

  text + "."
}
