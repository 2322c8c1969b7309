// Reads the store's products.
import ../rules/measures { Thickness }
import ../rules/shop { Product }
import ./cells
import ./grid { Grid }
import ./header { Column }
import ./paste
import ./sheet { Sheet, read_rows }
import ./units { Units }

const columns: List<Column> = [
  Column { name: "sku", aliases: ["code", "id", "product", "item"] },
  Column { name: "length", aliases: ["l"] },
  Column { name: "width", aliases: ["w"] },
  Column { name: "height", aliases: ["h", "depth"] },
  Column { name: "weight" },
  Column { name: "padding", is_required: false },
  Column { name: "name", aliases: ["title", "description", "product"], is_required: false },
]

pub fn read(text: Str, units: Units, usual_padding: Thickness) -> Sheet<Product> {
  paste.read(text, _ => columns, grid => products_in(grid, units, usual_padding))
}

fn products_in(grid: Grid, units: Units, usual_padding: Thickness) -> Sheet<Product> {
  var seen = Set<Text>()
  read_rows(grid, row => {
    sku = cells.unique_name(row, "sku", edit seen)
    Product {
      sku,
      name: row.cells.get("name")?.text else sku,
      size: cells.dimensions(row, units, :up),
      weight: cells.weight(row, "weight", units),
      padding: if row.cells.has("padding") {
        cells.thickness(row, "padding", units)
      } else {
        usual_padding
      },
    }
  })
}
