import ../mug_and_oar
import ../reading/inputs { Inputs, Reading }
import ../rules/arrangement { is_arrangement }
import ../rules/surcharge { Surcharge }
import ../sample/sample
import ../tiny_store { tiny_inputs }
import ./catalog_rows
import ./order_rows
import ./parcels
import ./runs { Run }

fn report_for(inputs: Inputs) -> Report {
  reading = Reading(inputs)
  var study = reading.begin_study(inputs.settings)
  for order in reading.orders.rows { study.add(order) }
  findings = Findings(study, Choices(), inputs.settings.box_limit())
  Report { settings: inputs.settings, study: Frozen.of(study), findings }
}

test "each packing that's shown for the sample store fits the box that it's shown in" {
  report = report_for(sample.store())
  for place, box in report.findings.lineup {
    for batch in parcels.batches_at(report, place) {
      :boxed(packing) = parcels.Parcel(report, place, batch.basket).fate else panic("it has a box")
      expect is_arrangement(packing.items, packing.layout, report.study.cartons[box].inside)
    }
  }
}

// The catalog adds up its own costs, which no claim covers.
test "each swap in the sample's catalog costs what a plan for that lineup does" {
  set_time_limit(120s)
  report = report_for(sample.store())
  swaps = catalog_rows.all(report).filter(row => not report.findings.lineup.has(row.box))
  expect swaps.size == 40
  for row in swaps {
    kept = report.findings.lineup.filter(box => row.replaces != report.study.cartons[box].name)
    cost = report.yearly(Plan(report.study, kept + [row.box]).cost.total())
    expect kept.size == 5 and row.swap_cost == cost - report.yearly_total()
  }
}

test "a 21st run pushes out the oldest" {
  earlier = List.filled_by(20, i => {
    var choices = Choices()
    choices.ban("Box {i}")
    Run { number: i + 1, choices, boxes: ["Cube"] }
  })

  kept = runs.with_latest(earlier, report_for(tiny_inputs()))
  expect kept.map(run => run.number) == List.filled_by(20, i => i + 2)
}

test "the largest numbers that can be entered don't overflow" {
  inputs = Inputs {
    products: "A,1000,1000,500,9000,0\nB,1000,1000,1000,10000,100",
    orders: List.filled_by(10_000, i => "{i},A").join("\n") + "\nlast,B,1000000",
    boxes: "Vast,1000,1000,1000,100000",
    rates: "10000,100000",
    settings: Settings { days: 1, wall: 0, divisor: 100_000, filler_price: 100_000 },
  }

  report = report_for(inputs)
  expect report.slots().map(slot => (slot.orders, slot.percent_full)) == [(10_000, 50), (1, 0)]
  expect (catalog_rows.all(report).size, order_rows.all(report).size) == (1, 10_001)
}

type FewRuns = List<List<Text>> where it.size < 20

test "a search forgets no run with other choices, whatever boxes it has" (lineups: FewRuns) {
  earlier = List.filled_by(lineups.size, i => {
    var choices = Choices()
    choices.ban("Box {i}")
    Run { number: i + 1, choices, boxes: lineups[i] }
  })

  kept = runs.with_latest(earlier, report_for(tiny_inputs()))
  expect kept.size == earlier.size + 1 and kept[..earlier.size] == earlier
}

// Crate is the only box that costs more than the charge, and the lineup has no room for it.
test "what oversize orders are said to add is what the year saves without the dear box" (
  days: yearly.Days,
  oars: u8,
  crate_cents: u16,
) {
  var inputs = mug_and_oar.store()
  inputs.settings.days = days
  inputs.orders += List.filled_by(oars, i => "\n{i},OAR").join("")
  inputs.boxes = "Cube,5,5,5,0.50"
  without = report_for(inputs)
  inputs.boxes += "\nCrate,32,10,10,{crate_cents / 100}.{Int(crate_cents % 100).zero_pad(2)}"
  report = report_for(inputs)

  added = Surcharge(report.study, [0])
  saved = report.yearly_with([0]) - without.yearly_total()
  expect (report.yearly(added.cents) - saved).abs() <= 1
  expect (added.orders, added.worst_box())
    == if crate_cents > 2500 { (Int(oars) + 1, some(1)) } else { (0, none) }
}
