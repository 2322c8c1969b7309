import ../rules/fixtures { inches }
import ../rules/measures { pound }
import ./pasting { Entry, complaints, mixed }

test "a box may say what it weighs and that it's stocked today" {
  found = read("S,4,6,5,$0.40,0.2,Yes\nM,8,8,8,1\nL,9,9,9,1,,soon", :imperial)
  expect found.rows == [
    Carton {
      name: "S",
      inside: inches(6, 5, 4),
      price: 40,
      weight: pound / 5,
      is_stocked_today: true,
    },
    Carton { name: "M", inside: inches(8, 8, 8), price: 100 },
  ]
  expect found.problems.map(problem => problem.line) == [3]
}

test "no two boxes share a name, which is all that a pin or a ban goes by" {
  found = read("Small,4,4,4,1\nLarge,9,9,9,2\nsmall,5,5,5,1", :imperial)
  expect complaints(found.problems) == ["3: “small” is listed twice."]
}

test "a comma in every name isn't taken for the separator" {
  found = read("Small, flat\t6\t4\t2\t1\nLarge, flat\t12\t9\t2\t2\t0.5", :imperial)
  expect found.rows.map(carton => carton.name) == ["Small, flat", "Large, flat"]
}

test "a box is measured inside, even if the catalog gives its outside too" {
  found = read(
    "box,length,width,height,inside length,inside width,inside height,price\nA,7,6,5,6,5,4,1",
    :imperial,
  )
  expect found.rows.map(carton => carton.inside) == [inches(6, 5, 4)]
}

test "a bundle's price isn't taken for one box's" {
  found = read("box,length,width,height,price (per 25)\nA,4,4,4,12.50", :imperial)
  expect complaints(found.problems)
    == ["2: The price “12.50” can't be read as “per 25”, which its heading gives as the unit."]
}

test "a price's heading may name its currency, or say that it's for one box" {
  heading = each("price ($)", "Cost (EUR)", "price (each)")
  found = read("box,l,w,h,price (bundle),{heading}\nA,4,4,4,12.50,0.50", :imperial)
  expect found.rows.map(carton => carton.price) == [50]
}

test "a heading's unknown unit is named, and no box can be called Oversize" {
  found = read("box,l (cubits),w,h,price\nArk,300,50,30,1\nOversize,1,1,1,1", :imperial)
  expect found.problems[0].message.contains("“cubits”")
  expect found.problems[1].message.contains("another name")
}

test "a column that isn't read may be headed twice, and so may a price in two currencies" {
  found = read(
    "box,length (in),length (cm),inside length,w,h,price ($),price (EUR),note,Note\nA,7,18,6,5,4,1,2,x,y",
    :imperial,
  )
  expect complaints(found.problems) == []
  expect found.rows == [Carton { name: "A", inside: inches(6, 5, 4), price: 100 }]
  expect found.unused == ["length (in)", "length (cm)", "price (EUR)", "note", "Note"]
}

test "an export's other columns never change a box" (picks: List<(u8, u8)>) {
  wanted: List<Entry> = [
    ("Box", "A"),
    ("Inside length", "6"),
    ("Width (inside)", "5 in"),
    ("Inside height (cm)", "10.16"),
    ("Unit price", "0.50"),
    ("Weight", "1"),
  ]
  others: List<Entry> = [
    ("Length", "7"),
    ("Width (outside)", "6 in"),
    ("H", "5"),
    ("Price", "12.50"),
    ("Weight (max)", "65 lb"),
    ("SKU", "S-4040"),
  ]
  expect read(mixed(wanted, others, picks), :imperial).rows
    == [Carton { name: "A", inside: inches(6, 5, 4), price: 50, weight: pound }]
}
