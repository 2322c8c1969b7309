// The first screen: the lineup that was found, and what it would cost.
import ../report/report { Report }
import ../rules/surcharge { Surcharge }
import ../rules/yearly
import ../state/entries
import ../state/screens
import ../state/session
import ./choice_controls { ChoiceChips, ShelfRoom }
import ./cost_panels { CostPanels }
import ./shelf { Shelf }
import ./slot_panel { SlotPanel }

pub view Lineup(report: Report) {
  var picked_name = ""
  live slots = report.slots()

  // A box from the middle of the shelf has more to show than the smallest does.
  live selected =
    @slots.find_where(slot => slot.name() == @picked_name) else ((@slots.size - 1) / 2)

  if entries.is_sample {
    <p class="welcome">
      "This is a made-up kitchen store. Its orders were packed into each box of a catalog, to find the few worth stocking. "
      <button class="link" on.click={screens.show(:inputs)}>"Paste in your own"</button>
    </p>
  }
  <header class="screen-header"><Headline report={report}/><ShelfRoom/></header>
  <div class="row context"><ChoiceChips study={report.study}/><SinceLastRun report={report}/></div>
  <LongPinNotice report={report}/>
  <SurchargeNotice report={report}/>
  <Shelf
    slots={@slots}
    notation={report.notation()}
    selected={@selected}
    on.select={@picked_name = value}
  />
  <SlotPanel report={report} slot={@slots[@selected]} key={(session.searches_done, @selected)}/>
  <CostPanels report={report}/>
}

view Headline(report: Report) {
  live saving = report.yearly_saving()
  notation = report.notation()
  (orders, days) = (report.study.orders.size, report.settings.days)

  <hgroup class="headline">
    <h1>
      "With {report.findings.lineup.size.with_noun("box size", "box sizes")}, shipping costs "
      <em>"{notation.money(report.yearly_total())} a year"</em>
    </h1>
    <p>
      match @saving {
        some(0) => <strong>"The same as the boxes you stock today. "</strong>
        some(less) if less > 0 => <strong class="success">
          "{notation.money(less)} less than the boxes you stock today. "
        </strong>
        some(less) => <strong class="danger">
          "{notation.money(-less)} more than the boxes you stock today. "
        </strong>
        none => {}
      }
      "Based on {orders.with_noun("order", "orders")} in {days.with_noun("day", "days")}, "
      "or {yearly.per_year(orders, days).with_commas()} a year."
    </p>
    if report.findings.request.limit is some(limit) {
      <p class="box-limit">
        "The longest box allowed is {limit.text()}, and "
        "{report.too_long_count().with_noun("box in the catalog is", "boxes in the catalog are")} over it."
      </p>
    }
  </hgroup>
}

view LongPinNotice(report: Report) {
  names = report.findings.lineup
    .filter(box => report.is_too_long(box))
    .map(box => report.study.cartons[box].name)

  if names.is_empty() { return }

  <p class="alert warning long-pins">
    "This lineup has {names.size.with_noun("pinned box that's", "pinned boxes that are")} too long: "
    "{names.join(", ")}. A box stays for as long as it's pinned."
  </p>
}

view SurchargeNotice(report: Report) {
  live added = Surcharge(report.study, report.findings.lineup)
  box = @added.worst_box() else return
  notation = report.notation()

  <p class="alert warning surcharge">
    {@added.orders.with_noun("oversize order costs", "oversize orders cost")}
    " more than your charge of {notation.price(report.study.oversize_charge)}, "
    "which adds {notation.money(report.yearly(@added.cents))} a year. "
    "An oversize order pays for the dearest box that it fits, even a banned one, "
    "and {report.study.cartons[box].name} adds the most. "
    "A box stops counting when it's taken out of the catalog."
  </p>
}

view SinceLastRun(report: Report) {
  shown = session.history.first_where(run => run.is_shown_by(report)) else return
  previous =
    session.history.last_where(run => run != shown and run.can_be_priced(report)) else return
  before = previous.yearly_total(report) else return
  change = report.yearly_total() - before
  amount = report.notation().money(change.abs())

  <span class="since-last">
    "Run {shown.number} costs "
    if change == 0 {
      "the same as"
    } else if change > 0 {
      "{amount} more than"
    } else {
      "{amount} less than"
    }
    " run {previous.number}."
  </span>
  <button class="link" on.click={screens.show(:compare)}>"Compare the runs"</button>
}
