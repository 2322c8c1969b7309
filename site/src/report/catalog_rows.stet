// Each box of the catalog, and what it would cost to bring it into the lineup.
import fields
import ../rules/plan
import ./report { Report }

// `swap_cost` is the change in the yearly cost. It's none for a box that's already in the lineup,
// or if every place is pinned. `replaces` is none if the shelf has a free place.
pub data CatalogRow {
  box: Size,
  name: Text,
  volume: Int,
  price: Int,
  fits: Int,
  swap_cost: Int? = none,
  replaces: Text? = none,
}

pub CatalogRow is fields.Fields

// A way to make room for one more box, and what each basket would cost in the boxes that stay.
type Opening { dropped: Text?, cents: List<Int> }

pub fn all(report: Report) -> List<CatalogRow> {
  counts = report.study.order_counts()
  ways_in = openings(report)
  List.filled_by(report.study.cartons.size, box => row_for(report, box, counts, ways_in))
}

fn row_for(report: Report, box: Size, counts: [Int], ways_in: [Opening]) -> CatalogRow {
  study = report.study
  carton = study.cartons[box]
  fits = study.orders.count(order => study.baskets[order.basket].cents_by_box[box] is not none)
  row = CatalogRow {
    box,
    name: carton.name,
    volume: carton.inside.volume(),
    price: carton.price,
    fits,
  }

  if report.findings.lineup.has(box) { return row }

  alone = cents_by_basket(report, [box])
  best = ways_in.min_by(opening => opening.total_with(alone, counts)) else return row
  swap_cost = report.yearly(best.total_with(alone, counts)) - report.yearly_total()
  CatalogRow { ..row, swap_cost, replaces: best.dropped }
}

fn openings(report: Report) -> List<Opening> {
  (lineup, choices) = (report.findings.lineup, report.findings.request.choices)
  if lineup.size < choices.slots {
    return [Opening { dropped: none, cents: cents_by_basket(report, lineup) }]
  }

  var found = List<Opening>()
  for box in lineup {
    name = report.study.cartons[box].name
    if choices.pinned.has(name) { continue }
    others = lineup.filter(other => other != box)
    found.push(Opening { dropped: name, cents: cents_by_basket(report, others) })
  }

  found
}

// What one order of each basket would cost with this lineup.
fn cents_by_basket(report: Report, lineup: [Size]) -> List<Int> {
  List.filled_by(report.study.baskets.size, at => plan.order_cents(report.study, at, lineup))
}

fn Opening.total_with(self, added: [Int], counts: [Int]) -> Int {
  var total = 0
  for basket, count in counts { total += count * min(@cents[basket], added[basket]) }
  total
}
