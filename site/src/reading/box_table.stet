// Reads the supplier's catalog of boxes.
import ../rules/shop { Carton }
import ./cells { currencies }
import ./grid { Grid, Row }
import ./header { Column }
import ./paste
import ./sheet { BadRow, Sheet, read_rows }
import ./units { Units }

const columns: List<Column> = [
  Column { name: "box", aliases: ["name", "sku", "code", "id"] },
  Column { name: "length", preferred: ["inside length"], aliases: ["l"] },
  Column { name: "width", preferred: ["inside width"], aliases: ["w"] },
  Column { name: "height", preferred: ["inside height", "inside depth"], aliases: ["h", "depth"] },
  Column {
    name: "price",
    preferred: ["unit price", "unit cost"],
    aliases: ["cost"],
    harmless: currencies + ["each", "ea", "per box"],
  },
  Column { name: "weight", is_required: false },
  Column { name: "stocked", aliases: ["current"], is_required: false },
]

pub fn read(text: Str, units: Units) -> Sheet<Carton> {
  paste.read(text, _ => columns, grid => boxes_in(grid, units))
}

fn boxes_in(grid: Grid, units: Units) -> Sheet<Carton> {
  var seen = Set<Text>()
  read_rows(grid, row => Carton {
    name: box_name(row, edit seen),
    inside: cells.dimensions(row, units, :down),
    price: cells.price(row, "price"),
    weight: if row.cells.has("weight") { cells.weight(row, "weight", units) } else { 0 },
    is_stocked_today: is_stocked(row),
  })
}

fn box_name(row: Row, edit seen: Set<Text>) -> Text {
  name = cells.unique_name(row, "box", edit seen)
  if name.lower_ascii() == "oversize" {
    fail BadRow { message: "“{name}” is for orders that fit no box. Give this box another name." }
  }

  name
}

fn is_stocked(row: Row) -> Bool {
  answer = row.cells.get("stocked")?.text else return false
  match answer.lower_ascii() {
    "yes" | "y" | "x" | "true" | "1" => true
    "no" | "n" | "false" | "0" => false
    else => fail BadRow { message: "Under “stocked”, write yes or no in place of “{answer}”." }
  }
}
