// Reads a carrier's card of rates.
import ../rules/measures { Divisor }
import ../rules/shop { Fee, Rate, Zone }
import ./cells { currencies }
import ./sheet { BadRow, Column, Row, Sheet, read_rows }
import ./units { Units }
import ./zones { Zones }

const columns: List<Column> = [
  Column { name: "weight", preferred: ["up to", "max weight", "weight not over"] },
  Column { name: "price", aliases: ["rate", "cost"], harmless: currencies, may_be_by_zone: true },
  Column { name: "service", aliases: ["carrier"], is_required: false },
  Column { name: "divisor", aliases: ["dim divisor", "dim factor"], is_required: false },
  Column { name: "zone", is_required: false, needs_heading: true },
  Column { name: "bulk over", is_required: false, needs_heading: true },
  Column { name: "max length", is_required: false, needs_heading: true },
  Column { name: "fee", harmless: currencies, is_required: false, needs_heading: true },
  Column { name: "fee over", is_required: false, needs_heading: true },
]

pub fn read(text: Str, units: Units, usual_divisor: Divisor) -> Sheet<Rate> {
  var found = sheet.read_with(text, columns, split => rates_in(split, units, usual_divisor))
  card = Zones(found.rows)
  for edit rate in found.rows { rate.zone = rate.zone.map(zone => card.spelling(zone)) }
  found
}

fn rates_in(split: Sheet<Row>, units: Units, usual_divisor: Divisor) -> Sheet<Rate> {
  gives_zones = split.rows.any(row => row.cells.has("zone"))
  lines = read_rows(split, row => rates_on(row, units, usual_divisor, gives_zones))
  Sheet { rows: lines.rows.flat_map(it => it), problems: lines.problems, unused: lines.unused }
}

// A line with a column for each zone gives a rate for each zone that it has a price for.
fn rates_on(row: Row, units: Units, usual_divisor: Divisor, gives_zones: Bool) -> List<Rate> {
  rate = Rate {
    service: row.cells.get("service")?.text else "Standard",
    up_to: cells.weight(row, "weight", units),
    price: if row.zones.is_empty() { cells.price(row, "price") } else { 0 },
    divisor: if row.cells.has("divisor") { divisor(row, units) } else { usual_divisor },
    zone: if gives_zones { rate_zone(row) } else { none },
    bulk_over: row.cells.get("bulk over").map(_ => cells.volume_limit(row, "bulk over", units)),
    max_length: row.cells.get("max length").map(_ => cells.length_limit(row, "max length", units)),
    fee: fee(row, units),
  }

  if row.zones.is_empty() { return [rate] }
  row.zones
    .filter(zone => row.cells.has(sheet.for_zone("price", zone)))
    .map(zone => Rate { ..rate, zone, price: cells.price(row, sheet.for_zone("price", zone)) })
}

// Returns none for a rate that serves every zone. A blank could mean that too, or be the rest of a
// merged cell.
fn rate_zone(row: Row) -> Zone? {
  zone = row.cells.get("zone")?.text else fail BadRow {
    message: "The zone is blank. Give this rate's zone, or write “all” if it serves every zone.",
  }

  if zones.key_of(zone) == "all" { none } else { zone }
}

fn fee(row: Row, units: Units) -> Fee? {
  if row.cells.has("fee") != row.cells.has("fee over") {
    fail BadRow { message: "Give both a “fee” and the length “fee over”, or neither." }
  }

  if not row.cells.has("fee") { return none }
  Fee { price: cells.price(row, "fee"), over: cells.length_limit(row, "fee over", units) }
}

fn divisor(row: Row, units: Units) -> Divisor {
  number = cells.count(row, "divisor", 100_000)
  if not units.suits_divisor(number) {
    fail BadRow { message: "The divisor {number} isn't one for {units.label.lower_ascii()}." }
  }

  number
}
