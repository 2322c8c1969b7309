// Reads the store's past orders.
import unicode
import ../rules/gathering {
  FaultyOrder, PastedLine, gather, has_own_zone, have_good_zones, is_gathered,
}
import ../rules/shop { Order, Product, Zone }
import ./cells
import ./grid { Grid, Row }
import ./header { Column }
import ./paste
import ./sheet { BadRow, Problem, Sheet, read_rows }
import ./zones { Zones }

// Shopify heads an order's number "Name". In other exports, that's the customer or the product.
fn columns_for(is_from_shopify: Bool, has_zones: Bool) -> List<Column> {
  last_resorts: List<Text> = if is_from_shopify { ["name", "id"] } else { ["id"] }
  var columns: List<Column> = [
    Column { name: "order", aliases: ["order id", "order number", "order #"] + last_resorts },
    Column { name: "sku", aliases: ["lineitem sku", "code", "product", "item"] },
    Column {
      name: "quantity",
      aliases: ["qty", "lineitem quantity", "count", "units"],
      harmless: ["pcs", "units", "each"],
      telltales: ["quantity", "qty"],
      is_required: false,
    },
  ]

  if has_zones {
    columns.push(Column { name: "zone", is_required: false, needs_heading: true })
  }

  columns
}

// If the rates name no zones, the orders' zones and the usual one are unused.
pub fn read(
  text: Str,
  known: [Product],
  card: Zones = Zones {},
  usual_zone: Str = "",
) -> Sheet<Order> {
  has_zones = not card.named.is_empty()
  columns = columns_for(paste.first_line(text).lower_ascii().contains("lineitem"), has_zones)

  // A line can be good without a zone, so the zones are only checked once the lines have been read.
  lines = paste.read(text, _ => columns, grid => order_lines(grid, known, card))
  has_usual = has_zones and zones.name_in(usual_zone) != ""
  orders_in(lines, card.named.values(), if has_usual { card.spelling(usual_zone) } else { none })
}

fn orders_in(lines: Sheet<PastedLine>, named: [Zone], usual_zone: Zone?) -> Sheet<Order> {
  claim is_gathered(result.rows, lines.rows)
  claim every order in result.rows { has_own_zone(order, lines.rows, usual_zone) }
  claim if named.is_empty() or not lines.problems.is_empty() {
    result.problems == lines.problems
  } else {
    result.problems.is_empty() == have_good_zones(lines.rows, result.rows, named)
  }

  rows = gather(lines.rows, usual_zone)

  // A line that couldn't be read may be the one that gives its order's zone.
  can_check = not named.is_empty() and lines.problems.is_empty()
  problems: List<Problem> = if can_check {
    gathering.with_bad_zones(lines.rows, rows, named, usual_zone).map(order => problem_with(order))
  } else {
    lines.problems
  }

  Sheet { rows, problems, unused: lines.unused }
}

fn problem_with(order: FaultyOrder) -> Problem {
  fault: Text = match order.fault {
    :missing => "has no zone. Give it one, or set the usual zone below."
    :two(first, second) => "is given two zones, {first} and {second}."
    :unknown(zone) => "goes to zone {zone}, which no rate names."
    :unknown_usual(zone) => "goes to the usual zone, {zone}, which no rate names."
  }

  Problem { line: order.line, message: "Order “{order.id}” {fault}" }
}

spec fn is_read_from(line: PastedLine, row: Row, known: [Product]) -> Bool {
  has_cells_of(line, row)
    and known.has(line.product)
    and row.cells.get("sku") is some(sku)
    and unicode.lower(sku.text) == unicode.lower(line.product.sku)
}

spec fn has_cells_of(line: PastedLine, row: Row) -> Bool {
  row.cells.get("order")?.text == line.order
    and (line.zone is not none) == row.cells.has("zone")
    and if row.cells.get("quantity") is some(cell) {
      cell.text.to_int() == Int(line.quantity)
    } else {
      line.quantity == 1
    }
}

fn order_lines(grid: Grid, known: [Product], card: Zones) -> Sheet<PastedLine> {
  // Unless a problem is reported, each row gives one line, which says what the row does.
  claim if result.problems.is_empty() {
    grid.problems.is_empty()
      and result.rows.size == grid.rows.size
      and every i in 0..grid.rows.size { is_read_from(result.rows[i], grid.rows[i], known) }
  }

  by_sku = Map.of(known, product => (unicode.lower(product.sku), product))
  read_rows(grid, row => order_line(row, by_sku, card))
}

fn order_line(row: Row, by_sku: Map<Text, Product>, card: Zones) -> PastedLine {
  claim if succeeds { has_cells_of(result, row) }
  claim if succeeds {
    row.cells.get("sku") is some(sku) and by_sku.get(unicode.lower(sku.text)) == result.product
  }

  (id, sku) = (order_id(row), cells.text(row, "sku"))
  product = by_sku.get(unicode.lower(sku))
    else fail BadRow { message: "“{sku}” isn't among the products." }
  quantity = if row.cells.has("quantity") { cells.count(row, "quantity", 1_000_000) } else { 1 }
  zone: Zone? = if row.cells.get("zone") is some(cell) { card.spelling(cell.text) } else { none }
  PastedLine { number: row.line, order: id, product, quantity, zone }
}

// A spreadsheet copies a long number as it shows it, such as 5.12346E+12, which many orders share.
fn order_id(row: Row) -> Text {
  id = cells.text(row, "order")
  if id.lower_ascii().cut_text("e+") is (start, some(power))
      and start.replace(",", ".").to_float() is not none
      and power.to_int() is not none {
    fail BadRow {
      message: "A spreadsheet has rounded the order “{id}”. Show all its digits there, and paste it again.",
    }
  }

  id
}
