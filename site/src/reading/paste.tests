import ./grid { Row }
import ./header { Column }
import ./sheet { read_rows }
import ./units { Cell }

const columns: List<Column> = [
  Column { name: "sku", aliases: ["code"] },
  Column { name: "weight" },
  Column { name: "name", is_required: false },
]

fn sheet_of(text: Str) -> Sheet<Row> {
  read(text, _ => columns, grid => read_rows(grid, row => row))
}

fn cells_of(text: Str, name: Str) -> List<Cell> {
  sheet_of(text).rows.filter_map(row => row.cells.get(name))
}

test "text is read with any separator, and with headings in any order or with none" {
  text = each(
    "MUG, 2",
    "MUG\t2\t\t\t\r\n",
    "Weight;Color;Code\n\n2;red;MUG\n;;",
    "\u{feff}sku,weight\nMUG,2",
  )
  expect cells_of(text, "sku") == [Cell { text: "MUG" }]
  expect cells_of(text, "weight") == [Cell { text: "2" }]
}

test "a heading gives its unit to its cells" {
  heading = each("Weight (oz)", "weight_oz")
  expect cells_of("sku,{heading}\nMUG,2", "weight") == [Cell { text: "2", unit: "oz" }]
}

test "a name may have an inch mark, or a comma if it's quoted" {
  names = cells_of("A,1,9\" plate\nB,1, \"Mug, tall\"", "name")
  expect names.map(cell => cell.text) == ["9\" plate", "Mug, tall"]
}

test "a problem has the number of its line, counting blank ones" {
  expect sheet_of("\nsku,name\nA,B").problems
    == [Problem { line: 2, message: "No column is headed “weight”." }]
  expect sheet_of("A,1\n\nB,1,Mug, tall").problems.map(problem => problem.line) == [3]
  expect sheet_of("A,1\nB,1,\"Mug").problems.map(problem => problem.line) == [2]
}

test "no text makes it panic" (text: Text) { _ = sheet_of(text) }

test "each column under a merged heading is named, beside the one that's missing" {
  expect sheet_of("sku,size,,,name\nA,4,,4,Mug\nB,4,5,6,Jug").problems == [
    Problem { line: 1, message: "No column is headed “weight”." },
    Problem {
      line: 2,
      message: "Column 4 has no heading, but holds “4”. Head it, or take it out.",
    },
    Problem {
      line: 3,
      message: "Column 3 has no heading, but holds “5”. Head it, or take it out.",
    },
  ]
}
