// Runs searches off the page's thread, and keeps the latest report.
import storage
import worker
import widgets/toasts
import ../reading/inputs { Inputs, Reading }
import ../reading/settings { Settings }
import ../report/report { Findings, Report }
import ../report/request { Request }
import ../report/runs { Run }
import ../rules/shop { Order }
import ../rules/study { Study }
import ./choosing
import ./entries
import ./screens
import ./sharing

// The progress bar moves once for each batch.
const orders_per_batch = 250

live saved_runs = storage.slot("runs", List<Run>())
live shared_runs = sharing.shared("runs", @saved_runs, runs.with_change)

pub live history: List<Run> = @shared_runs.value
pub var latest: Report? = none
pub var percent_done = 0
pub var searches_done = 0

// What the latest report was made from.
var searched: Inputs? = none

pub live has_new_data = @searched != entries.current

pub action run() {
  skip if running

  if not entries.reading.is_ready() { return screens.show(:inputs) }
  if screens.current == :inputs { screens.show(:lineup) }
  inputs = entries.current
  request = Request(choosing.current, inputs.settings)
  report = await make_report(inputs.settings, request) else return toasts.show(
    "The search couldn't start. Reload the page and try again.",
    kind: :error,
  )
  @latest = report
  @searched = inputs
  @searches_done += 1
  @shared_runs.set(runs.with_latest(@history, report))
}

pub fn go_back_to(earlier: Request) {
  choosing.set(earlier.choices)
  entries.set_limit(earlier.limit)
  run()
}

pub fn cancel() { run.stop() }

// Returns none if a worker's script couldn't be loaded.
fn make_report(take settings: Settings, take request: Request) -> Report? {
  if @latest is some(report)
      and @searched is some(before)
      and has_same_study(before, entries.current) {
    study = copy report.study
    findings = try await worker.run(() => Findings(study, request))
    return Report { settings, study, findings }
  }

  await search_new_data(entries.reading, settings, request)
}

// Every box is tried whatever the limit is, so going back to a run with another is just a rerun.
fn has_same_study(before: Inputs, now: Inputs) -> Bool {
  settings = Settings { ..before.settings, longest_box: now.settings.longest_box }
  Inputs { ..before, settings } == now
}

// The worker that tries the orders also compares the lineups, so the study is only sent once.
fn search_new_data(reading: Reading, settings: Settings, take request: Request) -> Report? {
  @percent_done = 0
  empty = reading.begin_study(settings)
  var kept = await worker.keep(() => empty) else return none
  orders = reading.orders.rows
  for start in 0..orders.size by orders_per_batch {
    @percent_done = start * 100 / orders.size
    batch: List<Order> = copy orders[start..min(start + orders_per_batch, orders.size)]
    await kept.run((edit study) => study.add_all(batch))
  }

  @percent_done = 100
  findings = await kept.run((edit study) => Findings(study, request))
  Report { settings, study: Frozen.of(await kept.run((edit study) => copy study)), findings }
}
