// Earlier searches. Only their boxes are kept, and they're priced afresh on the latest data, so
// that any two lineups are compared on the same orders and rates.
import json { Json }
import ../rules/choices { Choices }
import ../rules/plan { Plan }
import ./box_limit { BoxLimit }
import ./breakdown { Breakdown }
import ./report { Report }
import ./request { Request }

const runs_kept = 20

// A run is saved with the parts of its request beside its boxes. Read them through `request`.
pub data Run { number: Int, choices: Choices, boxes: List<Text>, limit: BoxLimit? = none }
pub Run is Json

pub fn Run.request(self) -> Request { Request { choices: @choices, limit: @limit } }

pub fn with_latest(earlier: [Run], report: Report) -> List<Run> {
  with_run(earlier, report.findings.request, names(report, report.findings.lineup))
}

// Adds the runs that a tab made between `before` and `after`. They're numbered afresh, since
// another tab may have taken their numbers.
pub fn with_change(newest: List<Run>, before: List<Run>, after: List<Run>) -> List<Run> {
  var runs = newest
  for run in after {
    if not before.has(run) { runs = with_run(runs, run.request(), run.boxes) }
  }

  runs
}

// Puts a run last. It takes the place, and the number, of one with the same request.
// A run is kept even if its boxes have left the catalog, since they may come back.
fn with_run(earlier: [Run], request: Request, boxes: [Text]) -> List<Run> {
  claim if earlier.all_distinct(run => run.number) { result.all_distinct(run => run.number) }

  // No other run is removed, but for the oldest of a full list.
  claim if earlier.all_distinct(run => run.number) and earlier.size <= 20 {
    every at in 0..earlier.size {
      result.has(earlier[at])
        or earlier[at].request().is_same_as(request)
        or (at == 0 and earlier.size == 20)
    }
  }

  var runs: List<Run> = copy earlier
  repeated = runs.first_where(run => run.request().is_same_as(request))?.number
  number = repeated else ((runs.map(run => run.number).max() else 0) + 1)
  runs.retain(run => run.number != number)
  runs.push(Run { number, choices: request.choices, boxes, limit: request.limit })
  runs[max(0, runs.size - runs_kept)..]
}

// Another tab may have searched since, even with the same choices on other data.
pub fn Run.is_shown_by(self, report: Report) -> Bool {
  @request().is_same_as(report.findings.request)
    and @boxes.sorted() == names(report, report.findings.lineup).sorted()
}

// Returns none if one of its boxes has left the catalog.
fn Run.lineup(self, report: Report) -> List<Size>? {
  lineup = @boxes.filter_map(name => report.study.box_named(name))
  if lineup.size == @boxes.size { lineup } else { none }
}

pub fn Run.can_be_priced(self, report: Report) -> Bool { @lineup(report) is not none }

pub fn Run.yearly_total(self, report: Report) -> Int? { report.yearly_with(try @lineup(report)) }

fn names(report: Report, lineup: [Size]) -> List<Text> {
  lineup.map(box => report.study.cartons[box].name)
}

// A lineup to compare. It has no `run` if it didn't come from a search.
pub data Contender {
  title: Text,
  run: Run?,
  is_current: Bool = false,
  boxes: List<Text>,
  oversize: Size,
  costs: Breakdown,
}

pub fn contenders(runs: [Run], report: Report) -> List<Contender> {
  var all = List<Contender>()
  today = report.stocked_today()
  if not today.is_empty() { all.push(contender(report, "Stocked today", today)) }
  for run in runs.sorted_by(it => it.number) {
    lineup = run.lineup(report) else continue
    priced = contender(report, "Run {run.number}", lineup)
    all.push(Contender { ..priced, run, is_current: run.is_shown_by(report) })
  }

  all
}

fn contender(report: Report, title: Str, lineup: [Size]) -> Contender {
  plan = Plan(report.study, lineup)
  Contender {
    title,
    run: none,
    boxes: names(report, lineup),
    oversize: plan.groups[lineup.size].orders.size,
    costs: Breakdown(plan.cost, report.settings.days),
  }
}
