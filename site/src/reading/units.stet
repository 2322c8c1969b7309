// Reads numbers as people write them, such as `6 1/8"`, `340 g` and `$1.20`.
import json { Json }
import ../rules/measures { Length, Price, Thickness, Weight, length_scale, weight_scale }

// Filler is sold by the `bulk_unit`, which is `bulk_size` cubic inches or centimeters.
pub table Units | label: Str | length_unit: Str | weight_unit: Str | bulk_unit: Str
    | bulk_size: Int {
  imperial | "Inches and pounds"         | "in" | "lb" | "cubic foot" | 1728
  metric   | "Centimeters and kilograms" | "cm" | "kg" | "10 liters"  | 10_000
}

pub Units is Json

table millimeters_in(unit: Str) -> F64? {
  "in" or "inch" or "inches" or "\"" => 25.4
  "ft"                               => 304.8
  "mm"                               => 1.0
  "cm"                               => 10.0
  "m"                                => 1000.0
  else                               => none
}

table grams_in(unit: Str) -> F64? {
  "lb" or "lbs" or "pounds" => 453.59237
  "oz" or "ounces"          => 28.349523125
  "g" or "grams"            => 1.0
  "kg"                      => 1000.0
  else                      => none
}

pub fn is_unit(word: Str) -> Bool {
  millimeters_in(word) is not none or grams_in(word) is not none
}

// `unit` is the one in the column's heading, or is empty.
pub data Cell { text: Text, unit: Text = "" }

// Products are rounded up and boxes down, so that rounding never makes something fit.
pub type Rounding = up | down

pub fn Units.length(self, cell: Cell, rounding: Rounding) -> Length? {
  Length.of(
    try whole((try measure(cell, @length_unit, millimeters_in)) * F64(length_scale), rounding)
  )
}

pub fn Units.thickness(self, cell: Cell) -> Thickness? {
  Thickness.of(
    try whole((try measure(cell, @length_unit, millimeters_in)) * F64(length_scale), :up)
  )
}

pub fn Units.weight(self, cell: Cell, rounding: Rounding) -> Weight? {
  Weight.of(try whole((try measure(cell, @weight_unit, grams_in)) * F64(weight_scale), rounding))
}

// A fraction of a cent is rounded to the nearest.
pub fn price(text: Str) -> Price? {
  amount = try decimal(text.replace("$", "").replace("€", "").replace("£", "").trim())
  Price.of(try whole(amount * 100.0 + 0.5, :down))
}

// Converts to the `wanted` unit from the cell's own, or else from its column's.
fn measure(cell: Cell, wanted: Str, size_of: fn(Str) -> F64?) -> F64? {
  end = (try cell.text.bytes.find_last_where(byte => byte.is_digit())) + 1
  suffix = cell.text[end..].trim().lower_ascii()
  unit: Str = if suffix != "" { suffix } else if cell.unit != "" { cell.unit } else { wanted }
  (try number(cell.text[..end])) * (try size_of(unit)) / (try size_of(wanted))
}

// Reads a decimal, a fraction, or a whole number and a fraction.
fn number(text: Str) -> F64? {
  (start, some(below)) = text.cut('/') else return decimal(text)
  denominator = try decimal(below)
  if denominator == 0.0 { return none }
  (ones, some(above)) =
    start.cut(if start.has('-') { '-' } else { ' ' }) else return (try decimal(start)) / denominator
  (try decimal(ones)) + (try decimal(above)) / denominator
}

// A comma can be the decimal mark, except in a number such as 1,250, which could mean two things.
fn decimal(text: Str) -> F64? {
  if not text.bytes.all(byte => byte is '0'..='9' | '.' | ',') { return none }
  if text.cut(',') is (before, some(after)) and after.size == 3 and before != "0" { return none }
  text.replace(",", ".").to_float()
}

// The slack keeps a float's error, as in 1.1 * 100, from being rounded to the next number.
fn whole(value: F64, rounding: Rounding) -> Int? {
  slack = 0.000_001
  match rounding {
    :up => (value - slack).ceil().to_int()
    :down => (value + slack).floor().to_int()
  }
}
