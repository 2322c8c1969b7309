// Every order with its box, for the table and for a spreadsheet.
import csv
import fields
import ../reading/settings { Hundredths }
import ../rules/plan
import ./parcels
import ./report { Report, padded_volume, percent }

// `position` is the order's among those pasted, and `place` is its box's on the shelf. Money is in
// cents.
pub data OrderRow {
  position: Int,
  place: Int,
  id: Text,
  items: Text,
  box: Text,
  percent_full: Int?,
  empty_space: Int?,
  cost: Int,
  zone: Text?,
}

pub OrderRow is fields.Fields

pub fn all(report: Report) -> List<OrderRow> {
  var rows = List<OrderRow>()
  for place, group in report.findings.plan.groups {
    for position in group.orders { rows.push(row_for(report, place, position)) }
  }

  rows.sort_by(row => row.position)
  rows
}

fn row_for(report: Report, place: Size, position: Size) -> OrderRow {
  basket = report.study.basket_of(position)
  carton = report.findings.plan.groups[place].box.map(box => report.study.cartons[box])
  cost = plan.itemized_order_cost(
    report.study,
    report.study.orders[position].basket,
    report.findings.lineup,
  )
  OrderRow {
    position,
    place,
    id: report.study.orders[position].id,
    items: parcels.contents(basket.lines),
    box: carton?.name else "Oversize",
    percent_full: carton.map(it => percent(padded_volume(basket.lines), it.inside.volume())),
    empty_space: carton.map(_ => cost.empty_space()),
    cost: cost.total(),
    zone: basket.zone,
  }
}

pub fn to_csv(rows: [OrderRow], has_zones: Bool) -> Text {
  var sheet = csv.Writer.for_people(',')
  var headings: List<Text> = ["order", "items", "box", "empty space", "cost"]
  if has_zones { headings.push("zone") }
  sheet.write_row(headings)
  for row in rows {
    empty_space = row.empty_space.map(cents => "{Hundredths.units(cents)}") else ""
    var cells: List<Text> = [
      row.id,
      row.items,
      row.box,
      empty_space,
      "{Hundredths.units(row.cost)}",
    ]
    if row.zone is some(zone) { cells.push(zone) }
    sheet.write_row(cells)
  }

  // Excel needs this mark to read the file as UTF-8.
  "\u{feff}{sheet.take_text()}"
}
