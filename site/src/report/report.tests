import ../reading/inputs { Inputs, Reading }
import ../rules/arrangement { is_arrangement }
import ../sample/sample
import ./catalog_rows
import ./order_rows
import ./parcels

fn report_for(inputs: Inputs) -> Report {
  reading = Reading(inputs)
  var study = reading.begin_study(inputs.settings)
  for order in reading.orders.rows { study.add(order) }
  findings = Findings(study, Choices())
  Report { settings: inputs.settings, study: Frozen.of(study), findings }
}

test "each packing that's shown for the sample store fits the box that it's shown in" {
  report = report_for(sample.store())
  for place, box in report.findings.lineup {
    for batch in parcels.batches_at(report, place) {
      :boxed(packing) = parcels.Parcel(report, place, batch.basket).fate else panic("it has a box")
      expect is_arrangement(packing.items, packing.layout, report.study.cartons[box].inside)
    }
  }
}

test "the largest numbers that can be entered don't overflow" {
  inputs = Inputs {
    products: "A,1000,1000,500,9000,0\nB,1000,1000,1000,10000,100",
    orders: List.filled_by(10_000, i => "{i},A").join("\n") + "\nlast,B,1000000",
    boxes: "Vast,1000,1000,1000,100000",
    rates: "10000,100000",
    settings: Settings { days: 1, wall: 0, divisor: 100_000, filler_price: 100_000 },
  }

  report = report_for(inputs)
  expect report.slots().map(slot => (slot.orders, slot.percent_full)) == [(10_000, 50), (1, 0)]
  expect (catalog_rows.all(report).size, order_rows.all(report).size) == (1, 10_001)
}
