import ../rules/fixtures { inches }
import ../rules/measures { Dimensions, pound }
import ./box_table
import ./pasting { Entry, Paste, Separator, complaints, in_capitals, lookalikes, mixed, one_row }
import ./product_table

test "every side and the padding are rounded toward not fitting" {
  product = product_table.read("A,6.121,4.121,2.121,1,0.121", :imperial, 0).rows[0]
  expect (product.size, product.padding) == (Dimensions(613, 413, 213), 13)
  expect box_table.read("B,6.129,4.129,2.129,1", :imperial).rows[0].inside
    == Dimensions(612, 412, 212)
}

test "an order's lines are gathered wherever they are" {
  known = product_table.read("A,1,1,1,1\nB,2,2,2,1", :imperial, 0).rows
  found = orders(
    "Name,Lineitem quantity,Lineitem sku\n#1,2,a\n#2,1,A\n#1,,B\n#1,3,A\n#3,1,Z\n#4,0,A",
    known,
  )
  expect found.rows.map(order => order.id) == ["#1", "#2"]
  expect found.rows[0].lines.map(line => "{line.quantity} {line.product.sku}") == ["1 B", "5 A"]
  expect complaints(found.problems) == [
    "6: “Z” isn't among the products.",
    "7: The quantity “0” isn't a whole number from 1 to 1,000,000.",
  ]
}

test "a rate's own divisor has to suit the units" {
  found = rates("1,5.00\n2,6.00,Air,166\n3,7.00,Air,5000", :imperial, 139)
  expect found.rows == [
    Rate { service: "Standard", up_to: pound, divisor: 139, price: 500 },
    Rate { service: "Air", up_to: 2 * pound, divisor: 166, price: 600 },
  ]
  expect complaints(found.problems) == ["3: The divisor 5000 isn't one for inches and pounds."]
}

// These are different orders, however alike they look.
table OrderId    | cell: Str {
  plain          | "7"
  padded         | "07"
  marked         | "#7"
  lower          | "a 7"
  upper          | "A 7"
  with_comma     | "7,1"
  with_semicolon | "7;1"
}

table Spelling | cell: Str | sku: Str {
  mug          | "MUG"     | "MUG"
  lower_mug    | "mug"     | "MUG"
  mugs         | "Mug-2"   | "MUG-2"
  tea          | "TEA"     | "TEA"
}

type Quantity = Int where 1 <= it <= 1_000_000
type Headings = absent | usual | exported

data Sale { order: OrderId, product: Spelling, quantity: Quantity?, is_after_a_gap: Bool }

fn pasted(sales: [Sale], headings: Headings, paste: Paste) -> Text {
  var text: Text = match headings {
    :absent => ""
    :usual => paste.line(["order", "sku", "quantity"])
    :exported => paste.line(["Qty", "Note", "Lineitem sku", "Order #"])
  }

  for sale in sales {
    (id, sku) = (sale.order.cell, sale.product.cell)
    quantity = sale.quantity.map(count => "{count}") else ""
    if sale.is_after_a_gap { text.add(paste.line([])) }
    text.add(match headings {
      :exported => paste.line([quantity, "Gift, no invoice", sku, id])
      :absent if quantity == "" => paste.line([id, sku])
      else => paste.line([id, sku, quantity])
    })
  }

  text
}

test "any pasted line ends up in one order, with its full quantity" (
  sales: List<Sale>,
  headings: Headings,
  paste: Paste,
) {
  var expected = Map<Text, Map<Text, Int>>()
  for sale in sales {
    edit counts = expected.get_or_insert(sale.order.cell, Map())
    counts.get_or_insert(sale.product.sku, 0) += sale.quantity else 1
  }

  found = orders(pasted(sales, headings, paste), lookalikes())
  expect complaints(found.problems) == []
  expect found.rows.map(order => order.id) == expected.keys()
  for order in found.rows {
    expect order.lines.size == expected[order.id].size
    expect Map.of(order.lines, line => (line.product.sku, Int(line.quantity))) == expected[order.id]
  }
}

test "a bad line is reported wherever it is" (
  before: List<Sale>,
  after: List<Sale>,
  separator: Separator,
) {
  paste = Paste { separator, is_from_windows: false }
  (id, sku, quantity) = each(
    ("7", "JUG", "1"),
    ("", "MUG", "1"),
    ("7", "", "1"),
    ("7", "MUG", "1.5"),
    ("7", "MUG", "-1"),
    ("7", "MUG", "1000001"),
  )
  (above, below) = (pasted(before, :absent, paste), pasted(after, :absent, paste))
  found = orders(above + paste.line([id, sku, quantity]) + below, lookalikes())
  expect found.problems.map(problem => problem.line)
    == [before.size + before.count(sale => sale.is_after_a_gap) + 1]
}

test "a comma or a semicolon in every line isn't taken for the separator" {
  found = orders(each("7,1\tTEA\n7,1\tMUG\t2", "7;1,TEA\n7;1,MUG,2"), lookalikes())
  expect complaints(found.problems) == []
  expect found.rows.map(order => order.lines.map(line => line.quantity)) == [[2, 1]]

  catalog = box_table.read("Small, flat\t6\t4\t2\t1\nLarge, flat\t12\t9\t2\t2\t0.5", :imperial)
  expect catalog.rows.map(carton => carton.name) == ["Small, flat", "Large, flat"]
}

test "a bad line doesn't make a good one with a semicolon seem bad" {
  found = orders("7;1,TEA\n7,JUG,1", lookalikes())
  expect complaints(found.problems) == ["2: “JUG” isn't among the products."]
}

test "a customer's name doesn't make one order of all of theirs" {
  found = orders("ID,Name,SKU\n1,Ann,MUG\n2,Ann,TEA", lookalikes())
  expect found.rows.map(order => order.id) == ["1", "2"]

  unknown = orders("Invoice,Name,SKU,Qty\n1,Ann,MUG,1\n2,Ann,TEA,1", lookalikes())
  expect complaints(unknown.problems) == ["1: No column is headed “order”."]
}

test "an export's other columns never change an order" (picks: List<(u8, u8)>) {
  wanted: List<Entry> = [(each("Order", "Order #", "ID"), "7"), ("SKU", "MUG"), ("Qty", "2")]
  others: List<Entry> = [
    ("Name", "Ann"),
    ("Order (date)", "May 1"),
    ("Quantity (refunded)", "1"),
    ("Item", "TEA"),
  ]
  found = orders(mixed(wanted, others, picks), lookalikes()).rows
  expect found.map(order => (order.id, order.lines.map(line => (line.product.sku, line.quantity))))
    == [("7", [("MUG", 2)])]
}

test "an export's other columns never change a rate" (picks: List<(u8, u8)>) {
  wanted: List<Entry> = [(each("Up to", "Max weight"), "2"), ("Price", "6")]
  others: List<Entry> = [("Weight", "1"), ("Price (per lb)", "3"), ("Days", "4")]
  expect rates(mixed(wanted, others, picks), :imperial, 139).rows
    == [Rate { service: "Standard", up_to: 2 * pound, divisor: 139, price: 600 }]
}

// A good table of each kind, and the places of its numbers.
table Example | headings: Str                            | cells: Str        | first_number: Int {
  product     | "sku,length,width,height,weight,padding" | "A,4in,4,4,1lb,0" | 1
  order       | "order,sku,quantity"                     | "7,MUG,2"         | 2
  box         | "box,length,width,height,price,weight"   | "A,4,4in,4,$1,1"  | 1
  rate        | "up to,price,divisor"                    | "1 lb,5,139"      | 0
}

fn Example.problems_in(self, text: Str) -> List<Problem> {
  match self {
    :product => product_table.read(text, :imperial, 0).problems
    :order => orders(text, lookalikes()).problems
    :box => box_table.read(text, :imperial).problems
    :rate => rates(text, :imperial, 139).problems
  }
}

test "no number is read while a remark in its heading isn't understood" (
  example: Example,
  pick: u8,
  amount: u8,
) {
  expect example.problems_in("{example.headings}\n{example.cells}") == []

  var headings: List<Text> = example.headings.split(',').list().map(heading => "{heading}")
  at = example.first_number + Int(pick) % (headings.size - example.first_number)
  remark = each("per {amount}", "x{amount}", "cents", "dozens", "outside", "per lb")
  headings[at].add(" ({remark})")
  expect example.problems_in("{headings.join(",")}\n{example.cells}") is [problem]
    and problem.message.contains("“{remark}”")
}

test "a space that can't be seen doesn't split an order in two" {
  space = each("\u{a0}", "\u{feff}", "\u{3000}")
  found = orders("7,MUG\n{space}7,TEA\n7{space},MUG-2", lookalikes())
  expect found.rows.map(order => (order.id, order.lines.size)) == [("7", 3)]
}

test "order numbers that a spreadsheet has rounded aren't taken for one order" {
  found = orders("5.12346E+12\tMUG\n5.12346E+12\tTEA", lookalikes())
  expect found.problems.map(problem => problem.line) == [1, 2]
}

type LongNumber = Int where 100_000_000_000 <= it <= 999_999_999_999_999

test "two long order numbers give two orders, or a problem if they were rounded" (
  number: LongNumber,
  digits_kept: u8,
) {
  ids = ["{number}", "{number + 1}"]
  expect orders("{ids[0]}\tMUG\n{ids[1]}\tTEA", lookalikes()).rows.map(order => order.id) == ids

  decimals = ids[0][1..1 + Int(digits_kept) % 6]
  point = if decimals == "" { "" } else { each(".", ",") }
  rounded = "{ids[0][..1]}{point}{decimals}{each("E", "e")}+{ids[0].size - 1}"
  expect orders("{rounded}\tMUG\n{rounded}\tTEA", lookalikes()).problems.size == 2
}

test "a stray quote doesn't swallow the orders below it" {
  found = orders(
    "order\tsku\tnote\n1\tMUG\t\"Happy birthday\n2\tTEA\n3\tTEA\tthe 9\"\n4\tMUG",
    lookalikes(),
  )
  expect found.problems.map(problem => problem.line) == [3, 4]

  dittos = rates("1,5,Ground\n2,6,\"\n3,7,\"\n4,8,Air", :imperial, 139)
  expect dittos.problems.map(problem => problem.line) == [3]
}

table Note  | cell: Str                  | is_well_formed: Bool {
  blank     | ""                         | true
  inch_mark | "the 9\""                  | true
  quoted    | "\"Rush\" please"          | true
  two_lines | "\"Dear Ann,\nlove, Bob\"" | true
  left_open | "\"Happy birthday"         | false
  ditto     | "\""                       | false
}

test "whatever quotes the notes have, every order is read or a problem is reported" (
  notes: List<Note>,
  separator: Separator,
) {
  sign = separator.sign
  var text = "order{sign}sku{sign}note\n"
  for number, note in notes { text.add("{number}{sign}MUG{sign}{note.cell}\n") }

  found = orders(text, lookalikes())
  if found.problems.is_empty() or notes.all(note => note.is_well_formed) {
    expect complaints(found.problems) == []
    expect found.rows.map(order => order.id) == List.filled_by(notes.size, number => "{number}")
  }
}

table Affix  | before: Str | after: Str {
  bare       | ""          | ""
  item       | "Item "     | ""
  line       | "line_"     | ""
  joined     | "Total"     | "Sold"
  ordered    | ""          | "_ordered"
  purchased  | ""          | "-purchased"
  dotted     | ""          | "."
  remarked   | ""          | " (ordered)"
  punctuated | ""          | ", net; all"
}

test "however a quantity is headed, it's read in full or a problem is reported" (
  affix: Affix,
  bits: u16,
  place: u8,
  paste: Paste,
  has_blank_refunds: Bool,
) {
  heading = in_capitals("{affix.before}{each("qty", "quantity")}{affix.after}", bits)
  var entries: List<Entry> = [("order", "7"), ("sku", "MUG"), ("note", "gift")]
  if has_blank_refunds { entries.insert(2, ("Quantity (refunded)", "")) }
  entries.insert(Int(place) % (entries.size + 1), (heading, "8"))
  text = paste.line(entries.map(entry => entry.0)) + paste.line(entries.map(entry => entry.1))
  found = orders(text, lookalikes())
  if found.problems.is_empty() {
    expect found.rows.map(order => order.lines.map(line => line.quantity)) == [[8]]
  } else if affix != :remarked {
    expect found.problems.any(problem => problem.message.contains("“{heading}”"))
  }
}

test "beside a quantity that's read, any other is just unused" (affix: Affix, bits: u16) {
  heading = in_capitals("{affix.before}qty{affix.after} refunded", bits)
  found = orders("order\tsku\t{heading}\t{each("quantity", "Units")}\n7\tMUG\t1\t8", lookalikes())
  expect (complaints(found.problems), found.unused) == ([], [heading])
  expect found.rows.map(order => order.lines.map(line => line.quantity)) == [[8]]
}

test "every column of lengths or weights reads the same with a point after its unit" {
  goods = "sku,Length (in.),width_cm.,Height mm.,Weight (oz.),padding (mm.)\nA,4,9,1 ft.,8,5"
  catalog = "box,inside length (cm.),w (in.),h ft.,price,Weight (g.)\nA,30,5,1,1,2 oz."
  card = "Weight Not Over (oz.),price,max length (cm.),fee,fee over (ft.)\n16,5,80,4,2"
  expect product_table.read(goods, :imperial, 0).rows
    == [product_table.read(goods.replace(".", ""), :imperial, 0).rows[0]]
  expect box_table.read(catalog, :imperial).rows
    == [box_table.read(catalog.replace(".", ""), :imperial).rows[0]]
  expect rates(card, :imperial, 139).rows == [rates(card.replace(".", ""), :imperial, 139).rows[0]]
}

test "a point doesn't make a unit of a remark, or let a plain number have one" {
  headings = each(
    "up to (lbs..),price,bulk over",
    "up to (.),price,bulk over",
    "up to (approx.),price,bulk over",
    "up to,price (lb.),bulk over",
    "up to,price,bulk over (in.)",
  )
  expect rates("{headings}\n1,5,1728", :imperial, 139).problems is [problem]
    and problem.message.contains("which its heading gives as the unit")
}

// Ways to write a heading's unit, not all of which the page can read.
const unit_spellings: List<Text> = [
  "", " (lb)", " (oz)", "(kg)", "_g", " oz", " (in)", " (cm)", " (\")",
  " (oz.)", " (ounce)", " [kgs]", "-mm", " in grams", " (feet)", "\u{a0}(centimetres)",
]

test "no column is read while a second has its heading, in any capitals or unit" (
  example: Example,
  pick: u8,
  place: u8,
  bits: u16,
) {
  (headings, values) = (example.headings.split(',').list(), example.cells.split(',').list())
  var entries: List<Entry> = List.filled_by(headings.size, at => (headings[at], values[at]))
  (heading, value) = copy entries[Int(pick) % entries.size]
  for unit in unit_spellings {
    second = in_capitals(heading + unit, bits)
    var doubled = copy entries
    doubled.insert(Int(place) % (entries.size + 1), (second, value))
    expect example.problems_in(one_row(doubled)).any(
      problem => problem.line == 1
        and problem.message.contains("“{heading}”")
        and problem.message.contains("“{second}”")
    )
  }
}

test "a rate may have size rules, and a blank cell means none" {
  found = rates(
    "Weight Not Over (oz),price,Bulk over,max_length (cm),Fee ($),fee over\n16,5,1728.5,81.28,4,2 ft\n16,6",
    :imperial,
    139,
  )
  plain = Rate { service: "Standard", up_to: pound, divisor: 139, price: 600 }
  fee = Fee { price: 400, over: 2400 }
  expect found.rows
    == [Rate { ..plain, price: 500, bulk_over: 1_728_500_000, max_length: 3200, fee }, plain]
  expect (found.problems, found.unused) == ([], [])
}

test "each bad size rule is reported" {
  found = rates(
    "up to,price,bulk over,max length,fee,fee over\n1,5,1 ft\n1,5,,2 lb\n1,5,,,4\n1,5,,,,22\n1,5,,,x,22",
    :imperial,
    139,
  )
  expect complaints(found.problems) == [
    "2: The bulk over “1 ft” isn't a plain number of in³, such as 1728.",
    "3: The max length “2 lb” isn't a length such as 22 in.",
    "4: Give both a “fee” and the length “fee over”, or neither.",
    "5: Give both a “fee” and the length “fee over”, or neither.",
    "6: The fee “x” isn't an amount such as 1.25.",
  ]
}

test "a size rule isn't read without a heading, or under a remark that could change it" {
  text = each(
    "1,5,Post,139,1728",
    "up to,price,bulk over (cu ft)\n1,5,1",
    "up to,price,bulk over (cm)\n1,5,1",
    "up to,price,max length (with girth)\n1,5,108",
    "up to,price,fee (per lb),fee over\n1,5,1,22",
  )
  expect rates(text, :imperial, 139).problems.size == 1
}

test "any length limit is read exactly in the other units, and one just under it is less" (
  whole: u8,
) {
  cm = (Int(whole) + 1) * 254
  cells = [cm, cm - 1].map(it => "1,5,{it / 100}.{(it % 100).zero_pad(2)} cm").join("\n")
  found = rates("up to,price,max length\n{cells}", :imperial, 139)
  expect found.rows.map(rate => rate.max_length else 0)
    == [Int(whole) * 100 + 100, Int(whole) * 100 + 99]
}

fn card_of(text: Str) -> Zones { Zones(rates(text, :imperial, 139).rows) }

test "a zone is spelled as the rates first spell it, however it's written elsewhere" (bits: u16) {
  written = in_capitals("{each("", "zone ", "zone_")}North East", bits)
  text = "up to,price,zone\n1,5,Zone North East\n2,6,{written}\n3,7,all"
  expect rates(text, :imperial, 139).rows.map(rate => rate.zone)
    == ["North East", "North East", none]

  found = orders(
    "order,sku,zone\n1,MUG,{written}\n1,TEA,north east\n2,MUG",
    lookalikes(),
    card_of(text),
    written,
  )
  expect complaints(found.problems) == []
  expect found.rows.map(order => order.zone) == ["North East", "North East"]
}

test "each order with two zones, none or an unknown one is reported once" {
  card = card_of("up to,price,zone\n1,5,2\n1,6,8\n9,9,all")
  text = "order,sku,zone\nA,MUG,2\nB,MUG,9\nC,MUG\nA,TEA,8\nB,TEA,9\nC,TEA\nD,MUG\nD,TEA,8"
  expect complaints(orders(text, lookalikes(), card, " ").problems) == [
    "2: Order “A” is given two zones, 2 and 8.",
    "3: Order “B” goes to zone 9, which no rate names.",
    "4: Order “C” has no zone. Give it one, or set the usual zone below.",
  ]
  expect complaints(orders(text, lookalikes(), card, "Zone 5").problems)[2..]
    == ["4: Order “C” goes to the usual zone, 5, which no rate names."]
}

test "if the rates name no zones, the orders' zones and the usual one are unused" {
  card = card_of(each("1,5", "up to,price,zone\n1,5,"))
  found = orders("order,sku,zone,Zone\nA,MUG,2\nA,TEA,8", lookalikes(), card, "9")
  expect (complaints(found.problems), found.unused) == ([], ["zone", "Zone"])
  expect found.rows.map(order => order.zone) == [none]
}

test "a zone isn't read without a heading" {
  card = card_of("up to,price,zone\n1,5,2")
  expect complaints(orders("A,MUG,1,2", lookalikes(), card, "2").problems)
    == ["1: This has more cells than there are columns."]
}

test "a stray quote doesn't swallow a line that leaves its zone to another" {
  text = "order,sku,zone,note\n1,MUG,2,\"Happy birthday\n1,TEA,,the 9\""
  found = orders(text, lookalikes(), card_of("up to,price,zone\n1,5,2"))
  expect found.problems.map(problem => problem.line) == [3]
}

// Some of these look like a unit, or like each other once their marks are left out.
const zone_names: List<Text> = ["2", "8", "M", "G", "in", "1-2", "1.2", "Île (west)", "north_east"]

test "a card reads the same with a column for each zone as with a line for each price" (
  prices: List<(u8?, u8?, u8?)>,
  pick: u8,
  paste: Paste,
) {
  names = List.filled_by(3, i => zone_names[(Int(pick) + i) % zone_names.size])
  remark = each("", " ($)", "(EUR)")
  var wide = paste.line(
    ["Weight Not Over (oz)", "fee", "fee over"] + names.map(name => "Zone {name}{remark}")
  )
  var long = paste.line(["up to (oz)", "fee", "fee over", "price", "zone"])
  for ounces, (a, b, c) in prices {
    amounts: List<Text> = [a, b, c].map(price => price.map(it => "{it}") else "")
    start: List<Text> = ["{ounces}", "4", "22"]
    wide.add(paste.line(start + amounts))
    for i, amount in amounts {
      if amount != "" { long.add(paste.line(start + [amount, names[i]])) }
    }
  }

  found = rates(wide, :imperial, 139)
  expect (complaints(found.problems), found.unused) == ([], [])
  expect found.rows == rates(long, :imperial, 139).rows
}

test "a zone's column can't be beside a price or a zone, or be headed twice" {
  beside = "can't be beside a column for one zone, such as “Zone 2”. Keep one kind."
  (headings, message) = each(
    ("price,Zone 2", "“price” {beside}"),
    ("Zone 2,Cost ($)", "“Cost ($)” {beside}"),
    ("Zone 2,zone", "“zone” {beside}"),
    ("Zone 2,zone 2", "“Zone 2” and “zone 2” are the same zone. Keep one."),
    ("Zone A ($),zone_a", "“Zone A ($)” and “zone_a” are the same zone. Keep one."),
  )
  expect complaints(rates("up to,{headings}\n2,4,7", :imperial, 139).problems) == ["1: {message}"]
}

test "a zone's bad price is reported, and one with a remark isn't taken for that zone's" {
  found = rates("up to,Zone 2 (per lb),Zone 8\n2,4,n/a\n4,6,11", :imperial, 139)
  expect complaints(found.problems) == ["2: The zone 8 price “n/a” isn't an amount such as 1.25."]
  expect found.rows.map(rate => rate.zone) == ["2 (per lb)", "8"]
}

test "a service that's named for a zone isn't taken for a heading" {
  expect rates("1,5,Zone 2", :imperial, 139).rows
    == [Rate { service: "Zone 2", up_to: pound, divisor: 139, price: 500 }]
}

// What a line of a card has under "zone", and the one zone that its price is then for.
table ZoneCell | cell: Str  | only: Str? {
  blank        | ""         | none
  spaces       | " \u{a0}"  | none
  everywhere   | "all"      | none
  with_word    | "zone all" | none
  near         | "2"        | "2"
  far          | "zone 8"   | "8"
  lookalike    | "allgau"   | "allgau"
}

fn ZoneCell.is_blank(self) -> Bool { self is :blank | :spaces }

test "a price serves every zone only if its line says so, or no line gives a zone" (
  zones: List<ZoneCell>,
  bits: u16,
  place: u8,
  paste: Paste,
) {
  var headings: List<Text> = ["up to", "price"]
  headings.insert(Int(place) % 3, "zone")
  var text = paste.line(headings), unclear = List<Size>()
  for at, zone in zones {
    var line: List<Text> = ["2", "{at}"]
    line.insert(Int(place) % 3, in_capitals(zone.cell, bits))
    text.add(paste.line(line))
    if zone.is_blank() and not zones.all(it => it.is_blank()) { unclear.push(at + 2) }
  }

  found = rates(text, :imperial, 139)
  expect found.problems.map(problem => problem.line) == unclear
  if not unclear.is_empty() { return }
  expect found.rows.size == zones.size
  for at, rate in found.rows {
    expect (rate.price, rate.zone?.lower_ascii() else "") == (at * 100, zones[at].only else "")
  }
}

test "a card with a column for each zone has no line for all zones" {
  found = rates("up to,Zone All,Zone 8\n2,4,7\n4,,11", :imperial, 139)
  expect (found.rows.map(rate => rate.zone), found.problems) == (["All", "8", "8"], [])
}

fn Example.unused_in(self, text: Str) -> List<Text> {
  match self {
    :product => product_table.read(text, :imperial, 0).unused
    :order => orders(text, lookalikes()).unused
    :box => box_table.read(text, :imperial).unused
    :rate => rates(text, :imperial, 139).unused
  }
}

fn Example.reads_alike(self, a: Str, b: Str) -> Bool {
  match self {
    :product => product_table.read(a, :imperial, 0) == product_table.read(b, :imperial, 0)
    :order => orders(a, lookalikes()) == orders(b, lookalikes())
    :box => box_table.read(a, :imperial) == box_table.read(b, :imperial)
    :rate => rates(a, :imperial, 139) == rates(b, :imperial, 139)
  }
}

table OtherHeading | cell: Str {
  blank            | ""
  spaces           | " \u{a0}"
  note             | "note"
  name             | "name"
  service          | "service"
  zone             | "zone"
  one_zone         | "Zone 2"
  max_length       | "max length"
}

// A column to put among an example's, which has an 8 in those of its two lines that are filled.
data OtherColumn { heading: OtherHeading, place: u8, is_filled: (Bool, Bool) }
type OtherColumns = List<OtherColumn> where it.size <= 3

fn Example.text_with(self, others: [OtherColumn], paste: Paste) -> Text {
  lines = [@headings, @cells, @cells.replace("A,", "B,")[..]]
  var grid: List<List<Text>> = lines.map(line => line.split(',').list().map(cell => "{cell}"))
  for other in others {
    at = Int(other.place) % (grid[0].size + 1)
    grid[0].insert(at, other.heading.cell)
    grid[1].insert(at, if other.is_filled.0 { "8" } else { "" })
    grid[2].insert(at, if other.is_filled.1 { "8" } else { "" })
  }

  grid.map(line => paste.line(line)).join("")
}

test "every column that holds anything is read, listed as unused, or refused" (
  example: Example,
  others: OtherColumns,
  paste: Paste,
) {
  text = example.text_with(others, paste)
  if not example.problems_in(text).is_empty() { return }
  for at, other in others {
    if other.is_filled == (false, false) { continue }
    var emptied = copy others
    emptied[at].is_filled = (false, false)
    is_read = not example.reads_alike(text, example.text_with(emptied, paste))
    expect is_read or example.unused_in(text).has(other.heading.cell)
  }
}

test "a column with no heading is named if it holds anything, and otherwise changes nothing" (
  example: Example,
  place: u8,
  is_filled: (Bool, Bool),
  paste: Paste,
) {
  other = OtherColumn { heading: each(OtherHeading.blank, :spaces), place, is_filled }
  text = example.text_with([other], paste)
  if is_filled == (false, false) {
    expect example.reads_alike(text, example.text_with([], paste))
  } else {
    number = Int(place) % (example.headings.split(',').list().size + 1) + 1
    expect example.problems_in(text) is [problem]
      and problem.line == (if is_filled.0 { 2 } else { 3 })
      and problem.message.starts_with("Column {number} has no heading")
  }
}
