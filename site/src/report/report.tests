import ../reading/inputs { Inputs, Reading }
import ./catalog_rows
import ./order_rows

test "the largest numbers that can be entered don't overflow" {
  inputs = Inputs {
    products: "A,1000,1000,500,9000,0\nB,1000,1000,1000,10000,100",
    orders: List.filled_by(10_000, i => "{i},A").join("\n") + "\nlast,B,1000000",
    boxes: "Vast,1000,1000,1000,100000",
    rates: "10000,100000",
    settings: Settings { days: 1, wall: 0, divisor: 100_000, filler_price: 100_000 },
  }

  reading = Reading(inputs)
  var study = reading.begin_study(inputs.settings)
  for order in reading.orders.rows { study.add(order) }
  findings = Findings(study, Choices())
  report = Report { settings: inputs.settings, study: Frozen.of(study), findings }
  expect report.slots().map(slot => (slot.orders, slot.percent_full)) == [(10_000, 50), (1, 0)]
  expect (catalog_rows.all(report).size, order_rows.all(report).size) == (1, 10_001)
}
