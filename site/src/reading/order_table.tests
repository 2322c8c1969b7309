import ./pasting { Entry, Paste, Separator, complaints, in_capitals, lookalikes, mixed }
import ./product_table
import ./rate_table

test "an order's lines are gathered wherever they are" {
  known = product_table.read("A,1,1,1,1\nB,2,2,2,1", :imperial, 0).rows
  found = read(
    "Name,Lineitem quantity,Lineitem sku\n#1,2,a\n#2,1,A\n#1,,B\n#1,3,A\n#3,1,Z\n#4,0,A",
    known,
  )
  expect found.rows.map(order => order.id) == ["#1", "#2"]
  expect found.rows[0].lines.map(line => "{line.quantity} {line.product.sku}") == ["1 B", "5 A"]
  expect complaints(found.problems) == [
    "6: “Z” isn't among the products.",
    "7: The quantity “0” isn't a whole number from 1 to 1,000,000.",
  ]
}

// These are different orders, however alike they look.
table OrderId    | cell: Str {
  plain          | "7"
  padded         | "07"
  marked         | "#7"
  lower          | "a 7"
  upper          | "A 7"
  with_comma     | "7,1"
  with_semicolon | "7;1"
}

table Spelling | cell: Str | sku: Str {
  mug          | "MUG"     | "MUG"
  lower_mug    | "mug"     | "MUG"
  mugs         | "Mug-2"   | "MUG-2"
  tea          | "TEA"     | "TEA"
}

type Quantity = Int where 1 <= it <= 1_000_000
type Headings = absent | usual | exported

data Sale { order: OrderId, product: Spelling, quantity: Quantity?, is_after_a_gap: Bool }

fn pasted(sales: [Sale], headings: Headings, paste: Paste) -> Text {
  var text: Text = match headings {
    :absent => ""
    :usual => paste.line(["order", "sku", "quantity"])
    :exported => paste.line(["Qty", "Note", "Lineitem sku", "Order #"])
  }

  for sale in sales {
    (id, sku) = (sale.order.cell, sale.product.cell)
    quantity = sale.quantity.map(count => "{count}") else ""
    if sale.is_after_a_gap { text.add(paste.line([])) }
    text.add(match headings {
      :exported => paste.line([quantity, "Gift, no invoice", sku, id])
      :absent if quantity == "" => paste.line([id, sku])
      else => paste.line([id, sku, quantity])
    })
  }

  text
}

test "any pasted line ends up in one order, with its full quantity" (
  sales: List<Sale>,
  headings: Headings,
  paste: Paste,
) {
  var expected = Map<Text, Map<Text, Int>>()
  for sale in sales {
    edit counts = expected.get_or_insert(sale.order.cell, Map())
    counts.get_or_insert(sale.product.sku, 0) += sale.quantity else 1
  }

  found = read(pasted(sales, headings, paste), lookalikes())
  expect complaints(found.problems) == []
  expect found.rows.map(order => order.id) == expected.keys()
  for order in found.rows {
    expect order.lines.size == expected[order.id].size
    expect Map.of(order.lines, line => (line.product.sku, Int(line.quantity))) == expected[order.id]
  }
}

test "a bad line is reported wherever it is" (
  before: List<Sale>,
  after: List<Sale>,
  separator: Separator,
) {
  paste = Paste { separator, is_from_windows: false }
  (id, sku, quantity) = each(
    ("7", "JUG", "1"),
    ("", "MUG", "1"),
    ("7", "", "1"),
    ("7", "MUG", "1.5"),
    ("7", "MUG", "-1"),
    ("7", "MUG", "1000001"),
  )
  (above, below) = (pasted(before, :absent, paste), pasted(after, :absent, paste))
  found = read(above + paste.line([id, sku, quantity]) + below, lookalikes())
  expect found.problems.map(problem => problem.line)
    == [before.size + before.count(sale => sale.is_after_a_gap) + 1]
}

test "a space that can't be seen doesn't split an order in two" {
  space = each("\u{a0}", "\u{feff}", "\u{3000}")
  found = read("7,MUG\n{space}7,TEA\n7{space},MUG-2", lookalikes())
  expect found.rows.map(order => (order.id, order.lines.size)) == [("7", 3)]
}

test "order numbers that a spreadsheet has rounded aren't taken for one order" {
  found = read("5.12346E+12\tMUG\n5.12346E+12\tTEA", lookalikes())
  expect found.problems.map(problem => problem.line) == [1, 2]
}

type LongNumber = Int where 100_000_000_000 <= it <= 999_999_999_999_999

test "two long order numbers give two orders, or a problem if they were rounded" (
  number: LongNumber,
  digits_kept: u8,
) {
  ids = ["{number}", "{number + 1}"]
  expect read("{ids[0]}\tMUG\n{ids[1]}\tTEA", lookalikes()).rows.map(order => order.id) == ids

  decimals = ids[0][1..1 + Int(digits_kept) % 6]
  point = if decimals == "" { "" } else { each(".", ",") }
  rounded = "{ids[0][..1]}{point}{decimals}{each("E", "e")}+{ids[0].size - 1}"
  expect read("{rounded}\tMUG\n{rounded}\tTEA", lookalikes()).problems.size == 2
}

test "a customer's name doesn't make one order of all of theirs" {
  found = read("ID,Name,SKU\n1,Ann,MUG\n2,Ann,TEA", lookalikes())
  expect found.rows.map(order => order.id) == ["1", "2"]

  unknown = read("Invoice,Name,SKU,Qty\n1,Ann,MUG,1\n2,Ann,TEA,1", lookalikes())
  expect complaints(unknown.problems) == ["1: No column is headed “order”."]
}

test "an export's other columns never change an order" (picks: List<(u8, u8)>) {
  wanted: List<Entry> = [(each("Order", "Order #", "ID"), "7"), ("SKU", "MUG"), ("Qty", "2")]
  others: List<Entry> = [
    ("Name", "Ann"),
    ("Order (date)", "May 1"),
    ("Quantity (refunded)", "1"),
    ("Item", "TEA"),
  ]
  found = read(mixed(wanted, others, picks), lookalikes()).rows
  expect found.map(order => (order.id, order.lines.map(line => (line.product.sku, line.quantity))))
    == [("7", [("MUG", 2)])]
}

table Affix  | before: Str | after: Str {
  bare       | ""          | ""
  item       | "Item "     | ""
  line       | "line_"     | ""
  joined     | "Total"     | "Sold"
  ordered    | ""          | "_ordered"
  purchased  | ""          | "-purchased"
  dotted     | ""          | "."
  remarked   | ""          | " (ordered)"
  punctuated | ""          | ", net; all"
}

test "however a quantity is headed, it's read in full or a problem is reported" (
  affix: Affix,
  bits: u16,
  place: u8,
  paste: Paste,
  has_blank_refunds: Bool,
) {
  heading = in_capitals("{affix.before}{each("qty", "quantity")}{affix.after}", bits)
  var entries: List<Entry> = [("order", "7"), ("sku", "MUG"), ("note", "gift")]
  if has_blank_refunds { entries.insert(2, ("Quantity (refunded)", "")) }
  entries.insert(Int(place) % (entries.size + 1), (heading, "8"))
  text = paste.line(entries.map(entry => entry.0)) + paste.line(entries.map(entry => entry.1))
  found = read(text, lookalikes())
  if found.problems.is_empty() {
    expect found.rows.map(order => order.lines.map(line => line.quantity)) == [[8]]
  } else if affix != :remarked {
    expect found.problems.any(problem => problem.message.contains("“{heading}”"))
  }
}

test "beside a quantity that's read, any other is just unused" (affix: Affix, bits: u16) {
  heading = in_capitals("{affix.before}qty{affix.after} refunded", bits)
  found = read("order\tsku\t{heading}\t{each("quantity", "Units")}\n7\tMUG\t1\t8", lookalikes())
  expect (complaints(found.problems), found.unused) == ([], [heading])
  expect found.rows.map(order => order.lines.map(line => line.quantity)) == [[8]]
}

test "a comma or a semicolon in every line isn't taken for the separator" {
  found = read(each("7,1\tTEA\n7,1\tMUG\t2", "7;1,TEA\n7;1,MUG,2"), lookalikes())
  expect complaints(found.problems) == []
  expect found.rows.map(order => order.lines.map(line => line.quantity)) == [[2, 1]]
}

test "a bad line doesn't make a good one with a semicolon seem bad" {
  found = read("7;1,TEA\n7,JUG,1", lookalikes())
  expect complaints(found.problems) == ["2: “JUG” isn't among the products."]
}

test "a stray quote doesn't swallow the orders below it" {
  found = read(
    "order\tsku\tnote\n1\tMUG\t\"Happy birthday\n2\tTEA\n3\tTEA\tthe 9\"\n4\tMUG",
    lookalikes(),
  )
  expect found.problems.map(problem => problem.line) == [3, 4]
}

table Note  | cell: Str                  | is_well_formed: Bool {
  blank     | ""                         | true
  inch_mark | "the 9\""                  | true
  quoted    | "\"Rush\" please"          | true
  two_lines | "\"Dear Ann,\nlove, Bob\"" | true
  left_open | "\"Happy birthday"         | false
  ditto     | "\""                       | false
}

test "whatever quotes the notes have, every order is read or a problem is reported" (
  notes: List<Note>,
  separator: Separator,
) {
  sign = separator.sign
  var text = "order{sign}sku{sign}note\n"
  for number, note in notes { text.add("{number}{sign}MUG{sign}{note.cell}\n") }

  found = read(text, lookalikes())
  if found.problems.is_empty() or notes.all(note => note.is_well_formed) {
    expect complaints(found.problems) == []
    expect found.rows.map(order => order.id) == List.filled_by(notes.size, number => "{number}")
  }
}

fn card_of(text: Str) -> Zones { Zones(rate_table.read(text, :imperial, 139).rows) }

test "a zone is spelled as the rates first spell it, however it's written elsewhere" (bits: u16) {
  written = in_capitals("{each("", "zone ", "zone_")}North East", bits)
  text = "up to,price,zone\n1,5,Zone North East\n2,6,{written}\n3,7,all"
  expect rate_table.read(text, :imperial, 139).rows.map(rate => rate.zone)
    == ["North East", "North East", none]

  found = read(
    "order,sku,zone\n1,MUG,{written}\n1,TEA,north east\n2,MUG",
    lookalikes(),
    card_of(text),
    written,
  )
  expect complaints(found.problems) == []
  expect found.rows.map(order => order.zone) == ["North East", "North East"]
}

test "each order with two zones, none or an unknown one is reported once" {
  card = card_of("up to,price,zone\n1,5,2\n1,6,8\n9,9,all")
  text = "order,sku,zone\nA,MUG,2\nB,MUG,9\nC,MUG\nA,TEA,8\nB,TEA,9\nC,TEA\nD,MUG\nD,TEA,8"
  expect complaints(read(text, lookalikes(), card, " ").problems) == [
    "2: Order “A” is given two zones, 2 and 8.",
    "3: Order “B” goes to zone 9, which no rate names.",
    "4: Order “C” has no zone. Give it one, or set the usual zone below.",
  ]
  expect complaints(read(text, lookalikes(), card, "Zone 5").problems)[2..]
    == ["4: Order “C” goes to the usual zone, 5, which no rate names."]
}

test "if the rates name no zones, the orders' zones and the usual one are unused" {
  card = card_of(each("1,5", "up to,price,zone\n1,5,"))
  found = read("order,sku,zone,Zone\nA,MUG,2\nA,TEA,8", lookalikes(), card, "9")
  expect (complaints(found.problems), found.unused) == ([], ["zone", "Zone"])
  expect found.rows.map(order => order.zone) == [none]
}

test "a zone isn't read without a heading" {
  card = card_of("up to,price,zone\n1,5,2")
  expect complaints(read("A,MUG,1,2", lookalikes(), card, "2").problems)
    == ["1: This has more cells than there are columns."]
}

test "a stray quote doesn't swallow a line that leaves its zone to another" {
  text = "order,sku,zone,note\n1,MUG,2,\"Happy birthday\n1,TEA,,the 9\""
  found = read(text, lookalikes(), card_of("up to,price,zone\n1,5,2"))
  expect found.problems.map(problem => problem.line) == [3]
}
