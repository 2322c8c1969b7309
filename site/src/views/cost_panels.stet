// Where the money goes, and what more or less shelf room would be worth.
import ../report/breakdown { Breakdown, Part }
import ../report/report { Report }

pub view CostPanels(report: Report) {
  if report.study.tariff.has_zones() { <ZoneCosts report={report}/> }
  <div class="cost-panels"><WhereItGoes report={report}/><ShelfWorth report={report}/></div>
}

view ZoneCosts(report: Report) {
  <section class="panel zones">
    <hgroup>
      <h2>"What each zone costs"</h2>
      <p>"Each zone's past orders, and what they come to in a year. Oversize ones are included."</p>
    </hgroup>
    <dl class="stats">
      for it in report.zone_costs() key it.zone {
        zone = it.zone else continue
        <div>
          <dt>"Zone {zone}"</dt>
          <dd>{report.notation().money(it.yearly_cost)}</dd>
          <dd>{it.orders.with_noun("order", "orders")}</dd>
        </div>
      }
    </dl>
  </section>
}

view WhereItGoes(report: Report) {
  costs = Breakdown(report.findings.plan.cost, report.settings.days)

  <section class="panel breakdown">
    <hgroup>
      <h2>"Empty space costs " <em>"{report.notation().money(costs.empty_space())} a year"</em></h2>
      <p>"That's the filler, and the postage that a parcel with no gaps wouldn't pay."</p>
    </hgroup>
    <CostBar costs={costs} full_width={costs.total()}/>
    <ul class="figures">
      for part in Part.all {
        <li><Key part={part}/><b>{report.notation().money(costs.amount(part))}</b></li>
      }
    </ul>
  </section>
}

// `full_width` is the amount that would fill the bar.
pub view CostBar(costs: Breakdown, full_width: Int) {
  <div class="cost-bar" aria-hidden="true">
    for part in Part.all {
      <span class="part-{part.name}" style.width="{share(costs.amount(part), full_width)}%"></span>
    }
  </div>
}

pub view Key(part: Part) {
  <span class="key"><i class="part-{part.name}"></i>{part.label}</span>
}

view ShelfWorth(report: Report) {
  (options, notation) = (report.findings.options, report.notation())
  dearest = options.map(option => option.cost).max() else 0

  <section class="panel shelf-worth">
    <hgroup>
      <h2>"What shelf room is worth"</h2>
      <p>"The best yearly cost found for each number of sizes, with the same pins and bans."</p>
    </hgroup>
    <ul class="figures">
      for option in options {
        cost = report.yearly(option.cost)
        is_current = option.slots == report.findings.request.choices.slots
        <li class.current={is_current}>
          <span class="sizes">{option.slots.with_noun("size", "sizes")}</span>
          <span class="track"><span style.width="{share(option.cost, dearest)}%"></span></span>
          <b>{notation.money(cost)}</b>
          <small>
            if is_current {
              "This lineup"
            } else {
              {notation.difference(cost - report.yearly_total())}
            }
          </small>
        </li>
      }
    </ul>
  </section>
}

// A percentage, to a tenth.
fn share(part: Int, whole: Int) -> F64 {
  if whole == 0 { 0.0 } else { (F64(part) * 1000.0 / F64(whole)).floor() / 10.0 }
}
