fn inches(text: Str, rounding: Rounding = :up) -> Int? {
  try Units.imperial.length(Cell { text }, rounding)
}

test "a length can be a decimal or a fraction, with or without its unit" {
  expect inches(each("6.25", "6,25", "6 1/4", "6-1/4\"", "25/4", "6.25 IN", "158.75mm")) == 625
  expect inches(".5") == 50
}

test "what isn't plainly a length is refused" {
  expect inches(each("", "big", "-3", "0", "1,250", "1/0", "3 kg", "1e2", "4x4", "1001", "4½"))
    is none
}

test "an eighth of an inch is rounded to the safe side" {
  expect inches("6 1/8", rounding: :up) == 613 and inches("6 1/8", rounding: :down) == 612
}

test "a length with two decimals is read exactly" (length: Length, rounding: Rounding) {
  expect inches("{length / 100}.{(length % 100).zero_pad(2)}", rounding: rounding) == length
}

test "a cell's own unit comes before its column's" {
  expect Units.imperial.weight(Cell { text: "8", unit: "oz" }) == 226_796_185
  expect Units.metric.weight(Cell { text: "340 g", unit: "oz" }) == 340_000_000
}

test "a weight can be a decimal of any length, or a fraction" {
  text =
    each("1.5", "1,5", "1 1/2", "1-1/2 LBS", "3/2", ".75/.5", "24 oz", "1.50000000000000000000006")
  expect Units.imperial.weight(Cell { text }) == 680_388_555
}

test "each unit of weight can be spelled out" {
  weights = ["pounds", "ounces", "grams", "kilograms"].map(unit => Units.metric.weight(Cell {
    text: "8",
    unit,
  }))

  expect weights == [3_628_738_960, 226_796_185, 8_000_000, 8_000_000_000]
}

test "what isn't plainly a weight is refused" {
  text = each(
    "",
    "-3",
    "1,250 g",
    "1.2.3",
    "1/0",
    "1 0/0",
    "./2",
    "3 cm",
    "1e2",
    "9999999999999999999999",
  )
  expect Units.imperial.weight(Cell { text }) is none
}

test "a weight can be up to 10,000 of the store's own unit" (units: Units) {
  expect units.weight(Cell { text: "10000" }) is not none
  expect units.weight(Cell { text: "10000.001" }) is none
}

test "a unit may have one point after it, in a cell or in its heading" (units: Units) {
  for unit in ["in", "inch", "inches", "\"", "ft", "mm", "cm", "m"] {
    plain = units.length(Cell { text: "2", unit }, :up) else panic("that's a length")
    expect units.length(Cell { text: "2 {unit}." }, :up) == plain
    expect units.length(Cell { text: "2", unit: "{unit}." }, :up) == plain
  }

  for unit in ["lb", "lbs", "pounds", "oz", "ounces", "g", "grams", "kg", "kilograms"] {
    plain = units.weight(Cell { text: "2", unit }) else panic("that's a weight")
    expect units.weight(Cell { text: "2{unit.upper_ascii()}." }) == plain
    expect units.weight(Cell { text: "2", unit: "{unit}." }) == plain
  }
}

test "two points after a unit are refused, and so is a point that follows no unit" {
  expect Units.imperial.weight(Cell { text: each("16 oz..", "16 oz .", "16 .oz", "16.", "16 .") })
    is none
  expect inches(each("6 in..", "6.", "6 kg.")) is none
}

test "a price may have a currency sign" {
  expect price(each("$1.15", "1,15 €", "1.145", "1.154")) == 115
  expect price(each("", "free", "-1", "1,150")) is none
}
