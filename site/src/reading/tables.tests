import ../rules/fixtures { inches }
import ../rules/measures { pound }

fn complaints(problems: [Problem]) -> List<Text> {
  problems.map(problem => "{problem.line}: {problem.message}")
}

test "a product has the usual padding unless it gives its own" {
  found = products("MUG,3,5,4,1.5,0,Tall mug\nTEA,1,1,1,0.1", :imperial, 25).rows
  expect found[0] == Product {
    sku: "MUG",
    name: "Tall mug",
    size: inches(5, 4, 3),
    weight: 3 * pound / 2,
    padding: 0,
  }

  expect (found[1].name, found[1].padding) == ("TEA", 25)
}

test "each bad product line is reported" {
  found = products("A,1,1,1,1\na,1,1,1,1\nB,1,wide,1,1\nC,1,1,1", :imperial, 0)
  expect complaints(found.problems) == [
    "2: “a” is listed twice.",
    "3: The width “wide” isn't from 0.01 to 1,000 in.",
    "4: The weight is missing.",
  ]
}

test "an order's lines are gathered wherever they are" {
  known = products("A,1,1,1,1\nB,2,2,2,1", :imperial, 0).rows
  found = orders(
    "Name,Lineitem quantity,Lineitem sku\n#1,2,a\n#2,1,A\n#1,,B\n#1,3,A\n#3,1,Z\n#4,0,A",
    known,
  )
  expect found.rows.map(order => order.id) == ["#1", "#2"]
  expect found.rows[0].lines.map(line => "{line.quantity} {line.product.sku}") == ["1 B", "5 A"]
  expect complaints(found.problems) == [
    "6: “Z” isn't among the products.",
    "7: The quantity “0” isn't a whole number from 1 to 1,000,000.",
  ]
}

test "a box may say what it weighs and that it's stocked today" {
  found = boxes("S,4,6,5,$0.40,0.2,Yes\nM,8,8,8,1\nL,9,9,9,1,,soon", :imperial)
  expect found.rows == [
    Carton {
      name: "S",
      inside: inches(6, 5, 4),
      price: 40,
      weight: pound / 5,
      is_stocked_today: true,
    },
    Carton { name: "M", inside: inches(8, 8, 8), price: 100 },
  ]
  expect found.problems.map(problem => problem.line) == [3]
}

test "a rate's own divisor has to suit the units" {
  found = rates("1,5.00\n2,6.00,Air,166\n3,7.00,Air,5000", :imperial, 139)
  expect found.rows == [
    Rate { service: "Standard", up_to: pound, divisor: 139, price: 500 },
    Rate { service: "Air", up_to: 2 * pound, divisor: 166, price: 600 },
  ]
  expect complaints(found.problems) == ["3: The divisor 5000 isn't one for inches and pounds."]
}

test "a heading's unknown unit is named, and no box can be called Oversize" {
  found = boxes("box,l (cubits),w,h,price\nArk,300,50,30,1\nOversize,1,1,1,1", :imperial)
  expect found.problems[0].message.contains("“cubits”")
  expect found.problems[1].message.contains("another name")
}
