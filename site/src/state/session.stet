// Runs searches off the page's thread, and keeps the latest report.
import worker
import ../reading/inputs { Inputs, Reading }
import ../reading/settings { Settings }
import ../report/report { Findings, Report }
import ../rules/choices { Choices }
import ../rules/shop { Order }
import ../rules/study { Study }
import ../sample/sample

// The progress bar moves once for each batch.
const orders_per_batch = 250

pub var choices = Choices()
pub var latest: Report? = none
pub var percent_done = 0

pub action run() {
  restart if running

  inputs = sample.store()
  asked = @choices
  study = await pack_orders(Reading(inputs), inputs.settings) else return
  findings = await worker.run(() => Findings(study, asked)) else return
  @latest = Report { settings: inputs.settings, study, findings }
}

fn pack_orders(reading: Reading, settings: Settings) -> Frozen<Study>? {
  empty = reading.begin_study(settings)
  var kept = await worker.keep(() => empty) else return none
  orders = reading.orders.rows
  for start in 0..orders.size by orders_per_batch {
    @percent_done = start * 100 / orders.size
    batch: List<Order> = orders[start..min(start + orders_per_batch, orders.size)]
    await kept.run((edit study) => {
      for order in batch { study.add(order) }
    })
  }

  @percent_done = 100
  Frozen.of(await kept.run((edit study) => copy study))
}
