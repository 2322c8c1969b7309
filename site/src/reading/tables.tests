// The rules that several tables share. Each table's own are tested beside its reader.
import ../rules/measures { Dimensions }
import ./box_table
import ./inputs { Inputs, Reading, Source }
import ./pasting { Entry, Paste, in_capitals, one_row }
import ./product_table
import ./rate_table
import ./sheet { Problem }

test "every side and the padding are rounded toward not fitting" {
  product = product_table.read("A,6.121,4.121,2.121,1,0.121", :imperial, 0).rows[0]
  expect (product.size, product.padding) == (Dimensions(613, 413, 213), 13)
  expect box_table.read("B,6.129,4.129,2.129,1", :imperial).rows[0].inside
    == Dimensions(612, 412, 212)
}

test "every column of lengths or weights reads the same with a point after its unit" {
  goods = "sku,Length (in.),width_cm.,Height mm.,Weight (oz.),padding (mm.)\nA,4,9,1 ft.,8,5"
  catalog = "box,inside length (cm.),w (in.),h ft.,price,Weight (g.)\nA,30,5,1,1,2 oz."
  card = "Weight Not Over (oz.),price,max length (cm.),fee,fee over (ft.)\n16,5,80,4,2"
  expect product_table.read(goods, :imperial, 0).rows
    == [product_table.read(goods.replace(".", ""), :imperial, 0).rows[0]]
  expect box_table.read(catalog, :imperial).rows
    == [box_table.read(catalog.replace(".", ""), :imperial).rows[0]]
  expect rate_table.read(card, :imperial, 139).rows
    == [rate_table.read(card.replace(".", ""), :imperial, 139).rows[0]]
}

// A good table of each kind, and the places of its numbers.
table Example | source: Source | headings: Str                            | cells: Str        | first_number: Int {
  product     | :products      | "sku,length,width,height,weight,padding" | "A,4in,4,4,1lb,0" | 1
  order       | :orders        | "order,sku,quantity"                     | "7,MUG,2"         | 2
  box         | :boxes         | "box,length,width,height,price,weight"   | "A,4,4in,4,$1,1"  | 1
  rate        | :rates         | "up to,price,divisor"                    | "1 lb,5,139"      | 0
}

// Reads `text` as this kind of table, in a store that otherwise has just a mug.
fn Example.reading_of(self, text: Str) -> Reading {
  var inputs = Inputs { products: "MUG,1,1,1,1" }
  inputs.text_of(@source) = text
  Reading(inputs)
}

fn Example.problems_in(self, text: Str) -> List<Problem> {
  @reading_of(text).status(@source).problems
}

test "no number is read while a remark in its heading isn't understood" (
  example: Example,
  pick: u8,
  amount: u8,
) {
  expect example.problems_in("{example.headings}\n{example.cells}") == []

  var headings: List<Text> = example.headings.split(',').list().map(heading => "{heading}")
  at = example.first_number + Int(pick) % (headings.size - example.first_number)
  remark = each("per {amount}", "x{amount}", "cents", "dozens", "outside", "per lb")
  headings[at].add(" ({remark})")
  expect example.problems_in("{headings.join(",")}\n{example.cells}") is [problem]
    and problem.message.contains("“{remark}”")
}

// Ways to write a heading's unit, not all of which the page can read.
const unit_spellings: List<Text> = [
  "", " (lb)", " (oz)", "(kg)", "_g", " oz", " (in)", " (cm)", " (\")",
  " (oz.)", " (ounce)", " [kgs]", "-mm", " in grams", " (feet)", "\u{a0}(centimetres)",
]

test "no column is read while a second has its heading, in any capitals or unit" (
  example: Example,
  pick: u8,
  place: u8,
  bits: u16,
) {
  (headings, values) = (example.headings.split(',').list(), example.cells.split(',').list())
  var entries: List<Entry> = List.filled_by(headings.size, at => (headings[at], values[at]))
  (heading, value) = copy entries[Int(pick) % entries.size]
  for unit in unit_spellings {
    second = in_capitals(heading + unit, bits)
    var doubled = copy entries
    doubled.insert(Int(place) % (entries.size + 1), (second, value))
    expect example.problems_in(one_row(doubled)).any(
      problem => problem.line == 1
        and problem.message.contains("“{heading}”")
        and problem.message.contains("“{second}”")
    )
  }
}

table OtherHeading | cell: Str {
  blank            | ""
  spaces           | " \u{a0}"
  note             | "note"
  name             | "name"
  service          | "service"
  zone             | "zone"
  one_zone         | "Zone 2"
  max_length       | "max length"
}

// A column to put among an example's, which has an 8 in those of its two lines that are filled.
data OtherColumn { heading: OtherHeading, place: u8, is_filled: (Bool, Bool) }
type OtherColumns = List<OtherColumn> where it.size <= 3

fn Example.text_with(self, others: [OtherColumn], paste: Paste) -> Text {
  lines = [@headings, @cells, @cells.replace("A,", "B,")[..]]
  var grid: List<List<Text>> = lines.map(line => line.split(',').list().map(cell => "{cell}"))
  for other in others {
    at = Int(other.place) % (grid[0].size + 1)
    grid[0].insert(at, other.heading.cell)
    grid[1].insert(at, if other.is_filled.0 { "8" } else { "" })
    grid[2].insert(at, if other.is_filled.1 { "8" } else { "" })
  }

  grid.map(line => paste.line(line)).join("")
}

test "every column that holds anything is read, listed as unused, or refused" (
  example: Example,
  others: OtherColumns,
  paste: Paste,
) {
  reading = example.reading_of(example.text_with(others, paste))
  status = reading.status(example.source)
  if not status.problems.is_empty() { return }
  for at, other in others {
    if other.is_filled == (false, false) { continue }
    var emptied = copy others
    emptied[at].is_filled = (false, false)
    is_read = example.reading_of(example.text_with(emptied, paste)) != reading
    expect is_read or status.unused.has(other.heading.cell)
  }
}

test "a column with no heading is named if it holds anything, and otherwise changes nothing" (
  example: Example,
  place: u8,
  is_filled: (Bool, Bool),
  paste: Paste,
) {
  other = OtherColumn { heading: each(OtherHeading.blank, :spaces), place, is_filled }
  text = example.text_with([other], paste)
  if is_filled == (false, false) {
    expect example.reading_of(text) == example.reading_of(example.text_with([], paste))
  } else {
    number = Int(place) % (example.headings.split(',').list().size + 1) + 1
    expect example.problems_in(text) is [problem]
      and problem.line == (if is_filled.0 { 2 } else { 3 })
      and problem.message.starts_with("Column {number} has no heading")
  }
}
