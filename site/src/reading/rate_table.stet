// Reads a carrier's card of rates. It has either a line for each price, or a line for each weight
// with a column of prices for each zone.
import ../rules/measures { Divisor, Price, Weight }
import ../rules/shop { Fee, Rate, Zone }
import ./cells { currencies }
import ./grid { Grid, Row }
import ./header { Column, Header }
import ./paste
import ./sheet { BadRow, Problem, Sheet, read_rows }
import ./units { Units }
import ./zones { Zones }

// `top` has the cells of the card's first line.
fn columns_for(top: [Text]) -> List<Column> {
  by_zone = zone_columns(top).map(it => Column {
    name: it.name,
    position: it.position,
    is_required: false,
    needs_heading: true,
  })

  by_zone + [
    Column { name: "weight", preferred: ["up to", "max weight", "weight not over"] },
    Column {
      name: "price",
      aliases: ["rate", "cost"],
      harmless: currencies,
      is_required: by_zone.is_empty(),
    },
    Column { name: "service", aliases: ["carrier"], is_required: false },
    Column { name: "divisor", aliases: ["dim divisor", "dim factor"], is_required: false },
    Column { name: "zone", is_required: false, needs_heading: true },
    Column { name: "bulk over", is_required: false, needs_heading: true },
    Column { name: "max length", is_required: false, needs_heading: true },
    Column { name: "fee", harmless: currencies, is_required: false, needs_heading: true },
    Column { name: "fee over", is_required: false, needs_heading: true },
  ]
}

pub fn read(text: Str, units: Units, usual_divisor: Divisor) -> Sheet<Rate> {
  var found =
    paste.read(text, top => columns_for(top), grid => rates_in(grid, units, usual_divisor))
  named = Zones(found.rows)
  for edit rate in found.rows { rate.zone = rate.zone.map(zone => named.spelling(zone)) }
  found
}

fn rates_in(grid: Grid, units: Units, usual_divisor: Divisor) -> Sheet<Rate> {
  by_zone = zone_columns(grid.header.headings)
  gives_zones = grid.rows.any(row => row.cells.has("zone"))
  card = Card { units, usual_divisor, gives_zones }
  if by_zone.is_empty() { return read_rows(grid, row => card.rate_on(row)) }

  lines = read_rows(grid, row => card.rates_by_zone_on(row, by_zone))
  clashes =
    zone_clashes(grid.header, by_zone).map(message => Problem { line: grid.header.line, message })
  Sheet {
    rows: lines.rows.flat_map(it => it),
    problems: (lines.problems + clashes).sorted_by(problem => problem.line),
    unused: lines.unused,
  }
}

// A column that's headed "Zone 2", say. Its `name` is what a message calls one of its cells.
type ZoneColumn { zone: Zone, name: Text, position: Size }

fn zone_columns(headings: [Text]) -> List<ZoneColumn> {
  var found = List<ZoneColumn>()
  for position, heading in headings {
    zone = zones.in_heading(heading, currencies) else continue
    found.push(ZoneColumn { name: "zone {zone} price", zone, position })
  }

  found
}

// A card may give a zone's price in just one place.
fn zone_clashes(header: Header, by_zone: [ZoneColumn]) -> List<Text> {
  first = header.headings[by_zone[0].position]
  var messages = header.columns
    .filter(column => column.name == "price" or column.name == "zone")
    .map(
      column => "“{header.headings[column.position]}” can't be beside a column for one zone, such as “{first}”. Keep one kind."
    )

  var headings = Map<Text, Text>()
  for column in by_zone {
    (zone, heading) = (zones.key_of(column.zone), header.headings[column.position])
    if headings.get(zone) is some(earlier) {
      messages.push("“{earlier}” and “{heading}” are the same zone. Keep one.")
    }

    headings[zone] = heading
  }

  messages
}

// What each of a card's lines is read with. It `gives_zones` if any has a zone under "zone".
type Card { units: Units, usual_divisor: Divisor, gives_zones: Bool }

fn Card.rate_on(self, row: Row) -> Rate {
  (up_to, price) = (cells.weight(row, "weight", @units), cells.price(row, "price"))
  @terms_on(row).rate(up_to, price)
}

// Gives a rate for each zone that the line has a price for. The rest of the line has to be good
// even if there's none.
fn Card.rates_by_zone_on(self, row: Row, by_zone: [ZoneColumn]) -> List<Rate> {
  (up_to, terms) = (cells.weight(row, "weight", @units), @terms_on(row))
  by_zone
    .filter(column => row.cells.has(column.name))
    .map(column => Rate { ..terms.rate(up_to, cells.price(row, column.name)), zone: column.zone })
}

// All that a line says but for its weight and its prices.
type Terms {
  service: Text,
  divisor: Divisor,
  zone: Zone?,
  bulk_over: Size?,
  max_length: Size?,
  fee: Fee?,
}

fn Card.terms_on(self, row: Row) -> Terms {
  Terms {
    service: row.cells.get("service")?.text else "Standard",
    divisor: if row.cells.has("divisor") { divisor(row, @units) } else { @usual_divisor },
    zone: if @gives_zones { rate_zone(row) } else { none },
    bulk_over: row.cells.get("bulk over").map(_ => cells.volume_limit(row, "bulk over", @units)),
    max_length: row.cells.get("max length").map(_ => cells.length_limit(row, "max length", @units)),
    fee: fee(row, @units),
  }
}

fn Terms.rate(self, up_to: Weight, price: Price) -> Rate {
  Rate {
    service: @service,
    up_to,
    divisor: @divisor,
    price,
    zone: @zone,
    bulk_over: @bulk_over,
    max_length: @max_length,
    fee: @fee,
  }
}

// Returns none for a rate that serves every zone. A blank could mean that too, or be the rest of a
// merged cell.
fn rate_zone(row: Row) -> Zone? {
  zone = row.cells.get("zone")?.text else fail BadRow {
    message: "The zone is blank. Give this rate's zone, or write “all” if it serves every zone.",
  }

  if zones.key_of(zone) == "all" { none } else { zone }
}

fn fee(row: Row, units: Units) -> Fee? {
  if row.cells.has("fee") != row.cells.has("fee over") {
    fail BadRow { message: "Give both a “fee” and the length “fee over”, or neither." }
  }

  if not row.cells.has("fee") { return none }
  Fee { price: cells.price(row, "fee"), over: cells.length_limit(row, "fee over", units) }
}

fn divisor(row: Row, units: Units) -> Divisor {
  number = cells.count(row, "divisor", 100_000)
  if not units.suits_divisor(number) {
    fail BadRow { message: "The divisor {number} isn't one for {units.label.lower_ascii()}." }
  }

  number
}
