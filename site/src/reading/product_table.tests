import ../rules/fixtures { inches }
import ../rules/measures { pound }
import ./pasting { Entry, complaints, mixed }

test "a product has the usual padding unless it gives its own" {
  found = read("MUG,3,5,4,1.5,0,Tall mug\nTEA,1,1,1,0.1", :imperial, 25).rows
  expect found[0] == Product {
    sku: "MUG",
    name: "Tall mug",
    size: inches(5, 4, 3),
    weight: 3 * pound / 2,
    padding: 0,
  }

  expect (found[1].name, found[1].padding) == ("TEA", 25)
}

test "each bad product line is reported" {
  found = read("A,1,1,1,1\na,1,1,1,1\nB,1,wide,1,1\nC,1,1,1", :imperial, 0)
  expect complaints(found.problems) == [
    "2: “a” is listed twice.",
    "3: The width “wide” isn't from 0.01 to 1,000 in.",
    "4: The weight is missing.",
  ]
}

test "a name may begin with a word in quotes" {
  found = read("MUG\t4\t4\t4\t1\t0\t\"Best Dad\" mug", :imperial, 0)
  expect found.rows.map(product => product.name) == ["\"Best Dad\" mug"]
}

test "an export's other columns never change a product" (picks: List<(u8, u8)>) {
  wanted: List<Entry> = [
    ("SKU", "TIN"), ("L", "6"), ("W", "5"), ("Depth", "4"), ("Weight (oz)", "16"),
  ]
  others: List<Entry> = [("Inside height", "3"), ("Weight (net)", "9 oz"), ("ID", "77")]
  expect read(mixed(wanted, others, picks), :imperial, 0).rows
    == [Product { sku: "TIN", name: "TIN", size: inches(6, 5, 4), weight: pound, padding: 0 }]
}
