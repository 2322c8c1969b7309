import ../rules/measures { pound }
import ./pasting { Entry, Paste, complaints, in_capitals, mixed }

test "a rate's own divisor has to suit the units" {
  found = read("1,5.00\n2,6.00,Air,166\n3,7.00,Air,5000", :imperial, 139)
  expect found.rows == [
    Rate { service: "Standard", up_to: pound, divisor: 139, price: 500 },
    Rate { service: "Air", up_to: 2 * pound, divisor: 166, price: 600 },
  ]
  expect complaints(found.problems) == ["3: The divisor 5000 isn't one for inches and pounds."]
}

test "an export's other columns never change a rate" (picks: List<(u8, u8)>) {
  wanted: List<Entry> = [(each("Up to", "Max weight"), "2"), ("Price", "6")]
  others: List<Entry> = [("Weight", "1"), ("Price (per lb)", "3"), ("Days", "4")]
  expect read(mixed(wanted, others, picks), :imperial, 139).rows
    == [Rate { service: "Standard", up_to: 2 * pound, divisor: 139, price: 600 }]
}

test "a point doesn't make a unit of a remark, or let a plain number have one" {
  headings = each(
    "up to (lbs..),price,bulk over",
    "up to (.),price,bulk over",
    "up to (approx.),price,bulk over",
    "up to,price (lb.),bulk over",
    "up to,price,bulk over (in.)",
  )
  expect read("{headings}\n1,5,1728", :imperial, 139).problems is [problem]
    and problem.message.contains("which its heading gives as the unit")
}

test "a ditto mark doesn't swallow the rate below it" {
  found = read("1,5,Ground\n2,6,\"\n3,7,\"\n4,8,Air", :imperial, 139)
  expect found.problems.map(problem => problem.line) == [3]
}

test "a rate may have size rules, and a blank cell means none" {
  found = read(
    "Weight Not Over (oz),price,Bulk over,max_length (cm),Fee ($),fee over\n16,5,1728.5,81.28,4,2 ft\n16,6",
    :imperial,
    139,
  )
  plain = Rate { service: "Standard", up_to: pound, divisor: 139, price: 600 }
  fee = Fee { price: 400, over: 2400 }
  expect found.rows
    == [Rate { ..plain, price: 500, bulk_over: 1_728_500_000, max_length: 3200, fee }, plain]
  expect (found.problems, found.unused) == ([], [])
}

test "each bad size rule is reported" {
  found = read(
    "up to,price,bulk over,max length,fee,fee over\n1,5,1 ft\n1,5,,2 lb\n1,5,,,4\n1,5,,,,22\n1,5,,,x,22",
    :imperial,
    139,
  )
  expect complaints(found.problems) == [
    "2: The bulk over “1 ft” isn't a plain number of in³, such as 1728.",
    "3: The max length “2 lb” isn't a length such as 22 in.",
    "4: Give both a “fee” and the length “fee over”, or neither.",
    "5: Give both a “fee” and the length “fee over”, or neither.",
    "6: The fee “x” isn't an amount such as 1.25.",
  ]
}

test "a size rule isn't read without a heading, or under a remark that could change it" {
  text = each(
    "1,5,Post,139,1728",
    "up to,price,bulk over (cu ft)\n1,5,1",
    "up to,price,bulk over (cm)\n1,5,1",
    "up to,price,max length (with girth)\n1,5,108",
    "up to,price,fee (per lb),fee over\n1,5,1,22",
  )
  expect read(text, :imperial, 139).problems.size == 1
}

test "any length limit is read exactly in the other units, and one just under it is less" (
  whole: u8,
) {
  cm = (Int(whole) + 1) * 254
  cells = [cm, cm - 1].map(it => "1,5,{it / 100}.{(it % 100).zero_pad(2)} cm").join("\n")
  found = read("up to,price,max length\n{cells}", :imperial, 139)
  expect found.rows.map(rate => rate.max_length else 0)
    == [Int(whole) * 100 + 100, Int(whole) * 100 + 99]
}

// What a line of a card has under "zone", and the one zone that its price is then for.
table ZoneCell | cell: Str  | only: Str? {
  blank        | ""         | none
  spaces       | " \u{a0}"  | none
  everywhere   | "all"      | none
  with_word    | "zone all" | none
  near         | "2"        | "2"
  far          | "zone 8"   | "8"
  lookalike    | "allgau"   | "allgau"
}

fn ZoneCell.is_blank(self) -> Bool { self is :blank | :spaces }

test "a price serves every zone only if its line says so, or no line gives a zone" (
  zones: List<ZoneCell>,
  bits: u16,
  place: u8,
  paste: Paste,
) {
  var headings: List<Text> = ["up to", "price"]
  headings.insert(Int(place) % 3, "zone")
  var text = paste.line(headings), unclear = List<Size>()
  for at, zone in zones {
    var line: List<Text> = ["2", "{at}"]
    line.insert(Int(place) % 3, in_capitals(zone.cell, bits))
    text.add(paste.line(line))
    if zone.is_blank() and not zones.all(it => it.is_blank()) { unclear.push(at + 2) }
  }

  found = read(text, :imperial, 139)
  expect found.problems.map(problem => problem.line) == unclear
  if not unclear.is_empty() { return }
  expect found.rows.size == zones.size
  for at, rate in found.rows {
    expect (rate.price, rate.zone?.lower_ascii() else "") == (at * 100, zones[at].only else "")
  }
}

// Some of these look like a unit, or like each other once their marks are left out.
const zone_names: List<Text> = ["2", "8", "M", "G", "in", "1-2", "1.2", "Île (west)", "north_east"]

test "a card reads the same with a column for each zone as with a line for each price" (
  prices: List<(u8?, u8?, u8?)>,
  pick: u8,
  paste: Paste,
) {
  names = List.filled_by(3, i => zone_names[(Int(pick) + i) % zone_names.size])
  remark = each("", " ($)", "(EUR)")
  var wide = paste.line(
    ["Weight Not Over (oz)", "fee", "fee over"] + names.map(name => "Zone {name}{remark}")
  )
  var long = paste.line(["up to (oz)", "fee", "fee over", "price", "zone"])
  for ounces, (a, b, c) in prices {
    amounts: List<Text> = [a, b, c].map(price => price.map(it => "{it}") else "")
    start: List<Text> = ["{ounces}", "4", "22"]
    wide.add(paste.line(start + amounts))
    for i, amount in amounts {
      if amount != "" { long.add(paste.line(start + [amount, names[i]])) }
    }
  }

  found = read(wide, :imperial, 139)
  expect (complaints(found.problems), found.unused) == ([], [])
  expect found.rows == read(long, :imperial, 139).rows
}

test "a zone's column can't be beside a price or a zone, or be headed twice" {
  beside = "can't be beside a column for one zone, such as “Zone 2”. Keep one kind."
  (headings, message) = each(
    ("price,Zone 2", "“price” {beside}"),
    ("Zone 2,Cost ($)", "“Cost ($)” {beside}"),
    ("Zone 2,zone", "“zone” {beside}"),
    ("Zone 2,zone 2", "“Zone 2” and “zone 2” are the same zone. Keep one."),
    ("Zone A ($),zone_a", "“Zone A ($)” and “zone_a” are the same zone. Keep one."),
  )
  expect complaints(read("up to,{headings}\n2,4,7", :imperial, 139).problems) == ["1: {message}"]
}

test "a zone's bad price is reported, and one with a remark isn't taken for that zone's" {
  found = read("up to,Zone 2 (per lb),Zone 8\n2,4,n/a\n4,6,11", :imperial, 139)
  expect complaints(found.problems) == ["2: The zone 8 price “n/a” isn't an amount such as 1.25."]
  expect found.rows.map(rate => rate.zone) == ["2 (per lb)", "8"]
}

test "a service that's named for a zone isn't taken for a heading" {
  expect read("1,5,Zone 2", :imperial, 139).rows
    == [Rate { service: "Zone 2", up_to: pound, divisor: 139, price: 500 }]
}

test "a card with a column for each zone has no line for all zones" {
  found = read("up to,Zone All,Zone 8\n2,4,7\n4,,11", :imperial, 139)
  expect (found.rows.map(rate => rate.zone), found.problems) == (["All", "8", "8"], [])
}
