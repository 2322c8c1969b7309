// Earlier searches. Only their boxes are kept, and they're priced afresh on the latest data, so
// that any two lineups are compared on the same orders and rates.
import json { Json }
import ../rules/choices { Choices }
import ../rules/plan { Plan }
import ./breakdown { Breakdown }
import ./report { Report }

const runs_kept = 20

pub data Run { number: Int, choices: Choices, boxes: List<Text> }
pub Run is Json

// Puts the report's run last. It takes the place, and the number, of one with the same choices.
// A run is kept even if its boxes have left the catalog, since they may come back.
pub fn with_latest(earlier: [Run], report: Report) -> List<Run> {
  choices = report.findings.choices
  var runs: List<Run> = copy earlier
  repeated = runs.first_where(run => run.choices.is_same_as(choices))?.number
  number = repeated else ((runs.map(run => run.number).max() else 0) + 1)
  runs.retain(run => run.number != number)
  runs.push(Run { number, choices, boxes: names(report, report.findings.lineup) })
  runs[max(0, runs.size - runs_kept)..]
}

// Returns none if one of its boxes has left the catalog.
fn Run.lineup(self, report: Report) -> List<Size>? {
  lineup = @boxes.filter_map(name => report.study.box_named(name))
  if lineup.size == @boxes.size { lineup } else { none }
}

pub fn Run.can_be_priced(self, report: Report) -> Bool { @lineup(report) is not none }

pub fn Run.yearly_total(self, report: Report) -> Int? {
  report.yearly(report.cost_of(try @lineup(report)).total())
}

fn names(report: Report, lineup: [Size]) -> List<Text> {
  lineup.map(box => report.study.cartons[box].name)
}

// A lineup to compare. It has no `choices` if it didn't come from a search.
pub data Contender {
  title: Text,
  choices: Choices?,
  boxes: List<Text>,
  oversize: Size,
  costs: Breakdown,
}

pub fn contenders(runs: [Run], report: Report) -> List<Contender> {
  var all = List<Contender>()
  today = report.stocked_today()
  if not today.is_empty() { all.push(contender(report, "Stocked today", today)) }
  for run in runs.sorted_by(it => it.number) {
    lineup = run.lineup(report) else continue
    all.push(Contender { ..contender(report, "Run {run.number}", lineup), choices: run.choices })
  }

  all
}

fn contender(report: Report, title: Str, lineup: [Size]) -> Contender {
  plan = Plan(report.study, lineup)
  Contender {
    title,
    choices: none,
    boxes: names(report, lineup),
    oversize: plan.groups[lineup.size].orders.size,
    costs: Breakdown(plan.cost, report.settings.days),
  }
}
