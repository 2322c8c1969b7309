// Reads numbers as people write them, such as `6 1/8"`, `340 g` and `$1.20`.
import json { Json }
import ../rules/measures {
  Length, Price, Thickness, Weight, kilogram, length_scale, pound, volume_scale,
}
import ./fraction { Fraction }

// Filler is sold by the `bulk_unit`, which is `bulk_size` cubic inches or centimeters.
pub table Units | label: Str | length_unit: Str | weight_unit: Str | unit_weight: Weight
    | bulk_unit: Str | bulk_size: Int {
  imperial | "Inches and pounds"         | "in" | "lb" | pound    | "cubic foot" | 1728
  metric   | "Centimeters and kilograms" | "cm" | "kg" | kilogram | "10 liters"  | 10_000
}

pub Units is Json

// Carriers' divisors are in the hundreds for inches and in the thousands for centimeters. One
// that's for the other units would make every bulk 36 times too large or too small.
pub fn Units.suits_divisor(self, divisor: Int) -> Bool { (divisor >= 1000) == (self == :metric) }

table millimeters_in(unit: Str) -> F64? {
  "in" or "inch" or "inches" or "\"" => 25.4
  "ft"                               => 304.8
  "mm"                               => 1.0
  "cm"                               => 10.0
  "m"                                => 1000.0
  else                               => none
}

table micrograms_in(unit: Str) -> Fraction? {
  "lb" or "lbs" or "pounds" => Fraction(pound)
  "oz" or "ounces"          => Fraction(pound, below: 16)
  "g" or "grams"            => Fraction(kilogram, below: 1000)
  "kg" or "kilograms"       => Fraction(kilogram)
  else                      => none
}

// Carriers print a point after a unit, as in "lbs.".
fn without_point(unit: Str) -> Str { unit.strip_suffix(".") else unit }

pub fn is_unit(word: Str) -> Bool {
  unit = without_point(word)
  millimeters_in(unit) is not none or micrograms_in(unit) is not none
}

// No number is read in these, but a heading that ends in one is still about a length or a weight.
const other_spellings: List<Text> = [
  "foot", "feet", "yd", "yard", "millimeter", "millimetre", "centimeter", "centimetre",
  "meter", "metre", "pound", "ounce", "mg", "gm", "gr", "gram", "kilo", "kilogram",
]

pub fn looks_like_unit(word: Str) -> Bool {
  singular = word.strip_suffix("s") else word
  is_unit(word) or is_unit(singular) or other_spellings.has(singular)
}

// `unit` is the one in the column's heading, or is empty.
pub data Cell { text: Text, unit: Text = "" }

// Products are rounded up and boxes down, so that rounding never makes something fit.
pub type Rounding = up | down

pub fn Units.length(self, cell: Cell, rounding: Rounding) -> Length? {
  Length.of(try whole((try length_in(cell, @length_unit)) * F64(length_scale), rounding))
}

pub fn Units.thickness(self, cell: Cell) -> Thickness? {
  Thickness.of(try whole((try length_in(cell, @length_unit)) * F64(length_scale), :up))
}

// A rate's limits are rounded down, so that a parcel that's over one never seems to be on it.
pub fn Units.length_limit(self, cell: Cell) -> Size? {
  Size.of(try whole((try length_in(cell, @length_unit)) * F64(length_scale), :down))
}

pub fn volume_limit(text: Str) -> Size? {
  Size.of(try (try Number.split(text).exact()).times(Fraction(volume_scale)).floor())
}

// This uses no floats, so that a weight comes out the same in whichever unit it's written.
pub fn Units.weight(self, cell: Cell) -> Weight? {
  (number, unit) = try measure(cell, @weight_unit)
  micrograms = try (try number.exact()).times(try micrograms_in(unit)).floor()
  if micrograms > 10_000 * @unit_weight { return none }
  Weight.of(micrograms)
}

// A fraction of a cent is rounded to the nearest.
pub fn price(text: Str) -> Price? {
  amount = try decimal(text.replace("$", "").replace("€", "").replace("£", "").trim())
  Price.of(try whole(amount * 100.0 + 0.5, :down))
}

fn length_in(cell: Cell, wanted: Str) -> F64? {
  (number, unit) = try measure(cell, wanted)
  (try number.float()) * (try millimeters_in(unit)) / (try millimeters_in(wanted))
}

// The unit is the cell's own, or else its column's, or else the `usual` one.
fn measure(cell: Cell, usual: Str) -> (Number, Text)? {
  end = (try cell.text.bytes.find_last_where(byte => byte.is_digit())) + 1
  suffix = cell.text[end..].trim().lower_ascii()
  unit: Str = if suffix != "" { suffix } else if cell.unit != "" { cell.unit } else { usual }
  (Number.split(cell.text[..end]), without_point(unit))
}

// A decimal, or a fraction that may have a whole number before it.
type Number = plain(Str) | mixed(ones: Str, above: Str, below: Str)

fn Number.split(text: Str) -> Number {
  (start, some(below)) = text.cut('/') else return :plain(text)
  (ones, some(above)) =
    start.cut(if start.has('-') { '-' } else { ' ' }) else return :mixed("0", start, below)
  :mixed(ones, above, below)
}

fn Number.float(self) -> F64? {
  match self {
    :plain(text) => decimal(text)
    :mixed(ones, above, below) => {
      denominator = try decimal(below)
      if denominator == 0.0 { return none }
      (try decimal(ones)) + (try decimal(above)) / denominator
    }
  }
}

fn Number.exact(self) -> Fraction? {
  match self {
    :plain(text) => exact_decimal(text)
    :mixed(ones, above, below) => {
      part = (try exact_decimal(above)).over(try exact_decimal(below))
      part.plus(try exact_decimal(ones))
    }
  }
}

fn decimal(text: Str) -> F64? { (try with_point(text)).to_float() }
fn exact_decimal(text: Str) -> Fraction? { Fraction.read(try with_point(text)) }

// A comma can be the decimal mark, except in a number such as 1,250, which could mean two things.
fn with_point(text: Str) -> Text? {
  if not text.bytes.all(byte => byte is '0'..='9' | '.' | ',') { return none }
  if text.cut(',') is (before, some(after)) and after.size == 3 and before != "0" { return none }
  text.replace(",", ".")
}

// The slack keeps a float's error, as in 1.1 * 100, from being rounded to the next number.
fn whole(value: F64, rounding: Rounding) -> Int? {
  slack = 0.000_001
  match rounding {
    :up => (value - slack).ceil().to_int()
    :down => (value + slack).floor().to_int()
  }
}
