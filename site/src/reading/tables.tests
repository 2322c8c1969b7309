import ../rules/measures { Dimensions }
import ./box_table
import ./pasting { Entry, Paste, Separator, complaints, in_capitals, lookalikes, mixed, one_row }
import ./product_table
import ./rate_table

test "every side and the padding are rounded toward not fitting" {
  product = product_table.read("A,6.121,4.121,2.121,1,0.121", :imperial, 0).rows[0]
  expect (product.size, product.padding) == (Dimensions(613, 413, 213), 13)
  expect box_table.read("B,6.129,4.129,2.129,1", :imperial).rows[0].inside
    == Dimensions(612, 412, 212)
}

test "an order's lines are gathered wherever they are" {
  known = product_table.read("A,1,1,1,1\nB,2,2,2,1", :imperial, 0).rows
  found = orders(
    "Name,Lineitem quantity,Lineitem sku\n#1,2,a\n#2,1,A\n#1,,B\n#1,3,A\n#3,1,Z\n#4,0,A",
    known,
  )
  expect found.rows.map(order => order.id) == ["#1", "#2"]
  expect found.rows[0].lines.map(line => "{line.quantity} {line.product.sku}") == ["1 B", "5 A"]
  expect complaints(found.problems) == [
    "6: “Z” isn't among the products.",
    "7: The quantity “0” isn't a whole number from 1 to 1,000,000.",
  ]
}

// These are different orders, however alike they look.
table OrderId    | cell: Str {
  plain          | "7"
  padded         | "07"
  marked         | "#7"
  lower          | "a 7"
  upper          | "A 7"
  with_comma     | "7,1"
  with_semicolon | "7;1"
}

table Spelling | cell: Str | sku: Str {
  mug          | "MUG"     | "MUG"
  lower_mug    | "mug"     | "MUG"
  mugs         | "Mug-2"   | "MUG-2"
  tea          | "TEA"     | "TEA"
}

type Quantity = Int where 1 <= it <= 1_000_000
type Headings = absent | usual | exported

data Sale { order: OrderId, product: Spelling, quantity: Quantity?, is_after_a_gap: Bool }

fn pasted(sales: [Sale], headings: Headings, paste: Paste) -> Text {
  var text: Text = match headings {
    :absent => ""
    :usual => paste.line(["order", "sku", "quantity"])
    :exported => paste.line(["Qty", "Note", "Lineitem sku", "Order #"])
  }

  for sale in sales {
    (id, sku) = (sale.order.cell, sale.product.cell)
    quantity = sale.quantity.map(count => "{count}") else ""
    if sale.is_after_a_gap { text.add(paste.line([])) }
    text.add(match headings {
      :exported => paste.line([quantity, "Gift, no invoice", sku, id])
      :absent if quantity == "" => paste.line([id, sku])
      else => paste.line([id, sku, quantity])
    })
  }

  text
}

test "any pasted line ends up in one order, with its full quantity" (
  sales: List<Sale>,
  headings: Headings,
  paste: Paste,
) {
  var expected = Map<Text, Map<Text, Int>>()
  for sale in sales {
    edit counts = expected.get_or_insert(sale.order.cell, Map())
    counts.get_or_insert(sale.product.sku, 0) += sale.quantity else 1
  }

  found = orders(pasted(sales, headings, paste), lookalikes())
  expect complaints(found.problems) == []
  expect found.rows.map(order => order.id) == expected.keys()
  for order in found.rows {
    expect order.lines.size == expected[order.id].size
    expect Map.of(order.lines, line => (line.product.sku, Int(line.quantity))) == expected[order.id]
  }
}

test "a bad line is reported wherever it is" (
  before: List<Sale>,
  after: List<Sale>,
  separator: Separator,
) {
  paste = Paste { separator, is_from_windows: false }
  (id, sku, quantity) = each(
    ("7", "JUG", "1"),
    ("", "MUG", "1"),
    ("7", "", "1"),
    ("7", "MUG", "1.5"),
    ("7", "MUG", "-1"),
    ("7", "MUG", "1000001"),
  )
  (above, below) = (pasted(before, :absent, paste), pasted(after, :absent, paste))
  found = orders(above + paste.line([id, sku, quantity]) + below, lookalikes())
  expect found.problems.map(problem => problem.line)
    == [before.size + before.count(sale => sale.is_after_a_gap) + 1]
}

test "a comma or a semicolon in every line isn't taken for the separator" {
  found = orders(each("7,1\tTEA\n7,1\tMUG\t2", "7;1,TEA\n7;1,MUG,2"), lookalikes())
  expect complaints(found.problems) == []
  expect found.rows.map(order => order.lines.map(line => line.quantity)) == [[2, 1]]

  catalog = box_table.read("Small, flat\t6\t4\t2\t1\nLarge, flat\t12\t9\t2\t2\t0.5", :imperial)
  expect catalog.rows.map(carton => carton.name) == ["Small, flat", "Large, flat"]
}

test "a bad line doesn't make a good one with a semicolon seem bad" {
  found = orders("7;1,TEA\n7,JUG,1", lookalikes())
  expect complaints(found.problems) == ["2: “JUG” isn't among the products."]
}

test "a customer's name doesn't make one order of all of theirs" {
  found = orders("ID,Name,SKU\n1,Ann,MUG\n2,Ann,TEA", lookalikes())
  expect found.rows.map(order => order.id) == ["1", "2"]

  unknown = orders("Invoice,Name,SKU,Qty\n1,Ann,MUG,1\n2,Ann,TEA,1", lookalikes())
  expect complaints(unknown.problems) == ["1: No column is headed “order”."]
}

test "an export's other columns never change an order" (picks: List<(u8, u8)>) {
  wanted: List<Entry> = [(each("Order", "Order #", "ID"), "7"), ("SKU", "MUG"), ("Qty", "2")]
  others: List<Entry> = [
    ("Name", "Ann"),
    ("Order (date)", "May 1"),
    ("Quantity (refunded)", "1"),
    ("Item", "TEA"),
  ]
  found = orders(mixed(wanted, others, picks), lookalikes()).rows
  expect found.map(order => (order.id, order.lines.map(line => (line.product.sku, line.quantity))))
    == [("7", [("MUG", 2)])]
}

// A good table of each kind, and the places of its numbers.
table Example | headings: Str                            | cells: Str        | first_number: Int {
  product     | "sku,length,width,height,weight,padding" | "A,4in,4,4,1lb,0" | 1
  order       | "order,sku,quantity"                     | "7,MUG,2"         | 2
  box         | "box,length,width,height,price,weight"   | "A,4,4in,4,$1,1"  | 1
  rate        | "up to,price,divisor"                    | "1 lb,5,139"      | 0
}

fn Example.problems_in(self, text: Str) -> List<Problem> {
  match self {
    :product => product_table.read(text, :imperial, 0).problems
    :order => orders(text, lookalikes()).problems
    :box => box_table.read(text, :imperial).problems
    :rate => rate_table.read(text, :imperial, 139).problems
  }
}

test "no number is read while a remark in its heading isn't understood" (
  example: Example,
  pick: u8,
  amount: u8,
) {
  expect example.problems_in("{example.headings}\n{example.cells}") == []

  var headings: List<Text> = example.headings.split(',').list().map(heading => "{heading}")
  at = example.first_number + Int(pick) % (headings.size - example.first_number)
  remark = each("per {amount}", "x{amount}", "cents", "dozens", "outside", "per lb")
  headings[at].add(" ({remark})")
  expect example.problems_in("{headings.join(",")}\n{example.cells}") is [problem]
    and problem.message.contains("“{remark}”")
}

test "a space that can't be seen doesn't split an order in two" {
  space = each("\u{a0}", "\u{feff}", "\u{3000}")
  found = orders("7,MUG\n{space}7,TEA\n7{space},MUG-2", lookalikes())
  expect found.rows.map(order => (order.id, order.lines.size)) == [("7", 3)]
}

test "order numbers that a spreadsheet has rounded aren't taken for one order" {
  found = orders("5.12346E+12\tMUG\n5.12346E+12\tTEA", lookalikes())
  expect found.problems.map(problem => problem.line) == [1, 2]
}

type LongNumber = Int where 100_000_000_000 <= it <= 999_999_999_999_999

test "two long order numbers give two orders, or a problem if they were rounded" (
  number: LongNumber,
  digits_kept: u8,
) {
  ids = ["{number}", "{number + 1}"]
  expect orders("{ids[0]}\tMUG\n{ids[1]}\tTEA", lookalikes()).rows.map(order => order.id) == ids

  decimals = ids[0][1..1 + Int(digits_kept) % 6]
  point = if decimals == "" { "" } else { each(".", ",") }
  rounded = "{ids[0][..1]}{point}{decimals}{each("E", "e")}+{ids[0].size - 1}"
  expect orders("{rounded}\tMUG\n{rounded}\tTEA", lookalikes()).problems.size == 2
}

test "a stray quote doesn't swallow the orders below it" {
  found = orders(
    "order\tsku\tnote\n1\tMUG\t\"Happy birthday\n2\tTEA\n3\tTEA\tthe 9\"\n4\tMUG",
    lookalikes(),
  )
  expect found.problems.map(problem => problem.line) == [3, 4]
}

table Note  | cell: Str                  | is_well_formed: Bool {
  blank     | ""                         | true
  inch_mark | "the 9\""                  | true
  quoted    | "\"Rush\" please"          | true
  two_lines | "\"Dear Ann,\nlove, Bob\"" | true
  left_open | "\"Happy birthday"         | false
  ditto     | "\""                       | false
}

test "whatever quotes the notes have, every order is read or a problem is reported" (
  notes: List<Note>,
  separator: Separator,
) {
  sign = separator.sign
  var text = "order{sign}sku{sign}note\n"
  for number, note in notes { text.add("{number}{sign}MUG{sign}{note.cell}\n") }

  found = orders(text, lookalikes())
  if found.problems.is_empty() or notes.all(note => note.is_well_formed) {
    expect complaints(found.problems) == []
    expect found.rows.map(order => order.id) == List.filled_by(notes.size, number => "{number}")
  }
}

table Affix  | before: Str | after: Str {
  bare       | ""          | ""
  item       | "Item "     | ""
  line       | "line_"     | ""
  joined     | "Total"     | "Sold"
  ordered    | ""          | "_ordered"
  purchased  | ""          | "-purchased"
  dotted     | ""          | "."
  remarked   | ""          | " (ordered)"
  punctuated | ""          | ", net; all"
}

test "however a quantity is headed, it's read in full or a problem is reported" (
  affix: Affix,
  bits: u16,
  place: u8,
  paste: Paste,
  has_blank_refunds: Bool,
) {
  heading = in_capitals("{affix.before}{each("qty", "quantity")}{affix.after}", bits)
  var entries: List<Entry> = [("order", "7"), ("sku", "MUG"), ("note", "gift")]
  if has_blank_refunds { entries.insert(2, ("Quantity (refunded)", "")) }
  entries.insert(Int(place) % (entries.size + 1), (heading, "8"))
  text = paste.line(entries.map(entry => entry.0)) + paste.line(entries.map(entry => entry.1))
  found = orders(text, lookalikes())
  if found.problems.is_empty() {
    expect found.rows.map(order => order.lines.map(line => line.quantity)) == [[8]]
  } else if affix != :remarked {
    expect found.problems.any(problem => problem.message.contains("“{heading}”"))
  }
}

test "beside a quantity that's read, any other is just unused" (affix: Affix, bits: u16) {
  heading = in_capitals("{affix.before}qty{affix.after} refunded", bits)
  found = orders("order\tsku\t{heading}\t{each("quantity", "Units")}\n7\tMUG\t1\t8", lookalikes())
  expect (complaints(found.problems), found.unused) == ([], [heading])
  expect found.rows.map(order => order.lines.map(line => line.quantity)) == [[8]]
}

test "every column of lengths or weights reads the same with a point after its unit" {
  goods = "sku,Length (in.),width_cm.,Height mm.,Weight (oz.),padding (mm.)\nA,4,9,1 ft.,8,5"
  catalog = "box,inside length (cm.),w (in.),h ft.,price,Weight (g.)\nA,30,5,1,1,2 oz."
  card = "Weight Not Over (oz.),price,max length (cm.),fee,fee over (ft.)\n16,5,80,4,2"
  expect product_table.read(goods, :imperial, 0).rows
    == [product_table.read(goods.replace(".", ""), :imperial, 0).rows[0]]
  expect box_table.read(catalog, :imperial).rows
    == [box_table.read(catalog.replace(".", ""), :imperial).rows[0]]
  expect rate_table.read(card, :imperial, 139).rows
    == [rate_table.read(card.replace(".", ""), :imperial, 139).rows[0]]
}

// Ways to write a heading's unit, not all of which the page can read.
const unit_spellings: List<Text> = [
  "", " (lb)", " (oz)", "(kg)", "_g", " oz", " (in)", " (cm)", " (\")",
  " (oz.)", " (ounce)", " [kgs]", "-mm", " in grams", " (feet)", "\u{a0}(centimetres)",
]

test "no column is read while a second has its heading, in any capitals or unit" (
  example: Example,
  pick: u8,
  place: u8,
  bits: u16,
) {
  (headings, values) = (example.headings.split(',').list(), example.cells.split(',').list())
  var entries: List<Entry> = List.filled_by(headings.size, at => (headings[at], values[at]))
  (heading, value) = copy entries[Int(pick) % entries.size]
  for unit in unit_spellings {
    second = in_capitals(heading + unit, bits)
    var doubled = copy entries
    doubled.insert(Int(place) % (entries.size + 1), (second, value))
    expect example.problems_in(one_row(doubled)).any(
      problem => problem.line == 1
        and problem.message.contains("“{heading}”")
        and problem.message.contains("“{second}”")
    )
  }
}

fn card_of(text: Str) -> Zones { Zones(rate_table.read(text, :imperial, 139).rows) }

test "a zone is spelled as the rates first spell it, however it's written elsewhere" (bits: u16) {
  written = in_capitals("{each("", "zone ", "zone_")}North East", bits)
  text = "up to,price,zone\n1,5,Zone North East\n2,6,{written}\n3,7,all"
  expect rate_table.read(text, :imperial, 139).rows.map(rate => rate.zone)
    == ["North East", "North East", none]

  found = orders(
    "order,sku,zone\n1,MUG,{written}\n1,TEA,north east\n2,MUG",
    lookalikes(),
    card_of(text),
    written,
  )
  expect complaints(found.problems) == []
  expect found.rows.map(order => order.zone) == ["North East", "North East"]
}

test "each order with two zones, none or an unknown one is reported once" {
  card = card_of("up to,price,zone\n1,5,2\n1,6,8\n9,9,all")
  text = "order,sku,zone\nA,MUG,2\nB,MUG,9\nC,MUG\nA,TEA,8\nB,TEA,9\nC,TEA\nD,MUG\nD,TEA,8"
  expect complaints(orders(text, lookalikes(), card, " ").problems) == [
    "2: Order “A” is given two zones, 2 and 8.",
    "3: Order “B” goes to zone 9, which no rate names.",
    "4: Order “C” has no zone. Give it one, or set the usual zone below.",
  ]
  expect complaints(orders(text, lookalikes(), card, "Zone 5").problems)[2..]
    == ["4: Order “C” goes to the usual zone, 5, which no rate names."]
}

test "if the rates name no zones, the orders' zones and the usual one are unused" {
  card = card_of(each("1,5", "up to,price,zone\n1,5,"))
  found = orders("order,sku,zone,Zone\nA,MUG,2\nA,TEA,8", lookalikes(), card, "9")
  expect (complaints(found.problems), found.unused) == ([], ["zone", "Zone"])
  expect found.rows.map(order => order.zone) == [none]
}

test "a zone isn't read without a heading" {
  card = card_of("up to,price,zone\n1,5,2")
  expect complaints(orders("A,MUG,1,2", lookalikes(), card, "2").problems)
    == ["1: This has more cells than there are columns."]
}

test "a stray quote doesn't swallow a line that leaves its zone to another" {
  text = "order,sku,zone,note\n1,MUG,2,\"Happy birthday\n1,TEA,,the 9\""
  found = orders(text, lookalikes(), card_of("up to,price,zone\n1,5,2"))
  expect found.problems.map(problem => problem.line) == [3]
}

fn Example.unused_in(self, text: Str) -> List<Text> {
  match self {
    :product => product_table.read(text, :imperial, 0).unused
    :order => orders(text, lookalikes()).unused
    :box => box_table.read(text, :imperial).unused
    :rate => rate_table.read(text, :imperial, 139).unused
  }
}

fn Example.reads_alike(self, a: Str, b: Str) -> Bool {
  match self {
    :product => product_table.read(a, :imperial, 0) == product_table.read(b, :imperial, 0)
    :order => orders(a, lookalikes()) == orders(b, lookalikes())
    :box => box_table.read(a, :imperial) == box_table.read(b, :imperial)
    :rate => rate_table.read(a, :imperial, 139) == rate_table.read(b, :imperial, 139)
  }
}

table OtherHeading | cell: Str {
  blank            | ""
  spaces           | " \u{a0}"
  note             | "note"
  name             | "name"
  service          | "service"
  zone             | "zone"
  one_zone         | "Zone 2"
  max_length       | "max length"
}

// A column to put among an example's, which has an 8 in those of its two lines that are filled.
data OtherColumn { heading: OtherHeading, place: u8, is_filled: (Bool, Bool) }
type OtherColumns = List<OtherColumn> where it.size <= 3

fn Example.text_with(self, others: [OtherColumn], paste: Paste) -> Text {
  lines = [@headings, @cells, @cells.replace("A,", "B,")[..]]
  var grid: List<List<Text>> = lines.map(line => line.split(',').list().map(cell => "{cell}"))
  for other in others {
    at = Int(other.place) % (grid[0].size + 1)
    grid[0].insert(at, other.heading.cell)
    grid[1].insert(at, if other.is_filled.0 { "8" } else { "" })
    grid[2].insert(at, if other.is_filled.1 { "8" } else { "" })
  }

  grid.map(line => paste.line(line)).join("")
}

test "every column that holds anything is read, listed as unused, or refused" (
  example: Example,
  others: OtherColumns,
  paste: Paste,
) {
  text = example.text_with(others, paste)
  if not example.problems_in(text).is_empty() { return }
  for at, other in others {
    if other.is_filled == (false, false) { continue }
    var emptied = copy others
    emptied[at].is_filled = (false, false)
    is_read = not example.reads_alike(text, example.text_with(emptied, paste))
    expect is_read or example.unused_in(text).has(other.heading.cell)
  }
}

test "a column with no heading is named if it holds anything, and otherwise changes nothing" (
  example: Example,
  place: u8,
  is_filled: (Bool, Bool),
  paste: Paste,
) {
  other = OtherColumn { heading: each(OtherHeading.blank, :spaces), place, is_filled }
  text = example.text_with([other], paste)
  if is_filled == (false, false) {
    expect example.reads_alike(text, example.text_with([], paste))
  } else {
    number = Int(place) % (example.headings.split(',').list().size + 1) + 1
    expect example.problems_in(text) is [problem]
      and problem.line == (if is_filled.0 { 2 } else { 3 })
      and problem.message.starts_with("Column {number} has no heading")
  }
}
