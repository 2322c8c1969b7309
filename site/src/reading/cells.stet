// Reads one cell of a row, or fails with a sentence that says how to mend it.
import unicode
import ../rules/measures { Dimensions, Length, Price, Thickness, Weight }
import ./grid { Row }
import ./headings
import ./sheet { BadRow }
import ./units { Cell, Rounding, Units }

// What a price's heading may have in brackets.
pub const currencies: List<Text> = ["$", "€", "£", "usd", "eur", "gbp", "cad", "aud", "nzd"]

fn cell(row: Row, column: Str) -> Cell {
  row.cells.get(column) else fail BadRow { message: "The {column} is missing." }
}

// The heading of a length or a weight may name its unit, and say nothing else.
fn measured(row: Row, column: Str) -> Cell {
  if headings.is_remark(cell(row, column).unit) { fail wrong_unit(row, column) }
  cell(row, column)
}

// A price or a count has no unit, so "per 25" or "dozens" in its heading would change its meaning.
fn plain_number(row: Row, column: Str) -> Text {
  if cell(row, column).unit != "" { fail wrong_unit(row, column) }
  text(row, column)
}

fn wrong_unit(row: Row, column: Str) -> BadRow {
  found = cell(row, column)
  BadRow {
    message: "The {column} “{found.text}” can't be read as “{found.unit}”, which its heading gives as the unit.",
  }
}

fn unreadable(row: Row, column: Str, wanted: Str) -> BadRow {
  BadRow { message: "The {column} “{text(row, column)}” isn't {wanted}." }
}

pub fn text(row: Row, column: Str) -> Text { cell(row, column).text }

// `seen` has the names from the rows above, in small letters.
pub fn unique_name(row: Row, column: Str, edit seen: Set<Text>) -> Text {
  name = text(row, column)
  if seen.has(unicode.lower(name)) { fail BadRow { message: "“{name}” is listed twice." } }
  seen.add(unicode.lower(name))
  name
}

pub fn dimensions(row: Row, system: Units, rounding: Rounding) -> Dimensions {
  Dimensions(
    side(row, "length", system, rounding),
    side(row, "width", system, rounding),
    side(row, "height", system, rounding),
  ).laid_flat()
}

fn side(row: Row, column: Str, system: Units, rounding: Rounding) -> Length {
  system.length(measured(row, column), rounding)
    else fail unreadable(row, column, "from 0.01 to 1,000 {system.length_unit}")
}

pub fn thickness(row: Row, column: Str, system: Units) -> Thickness {
  system.thickness(measured(row, column))
    else fail unreadable(row, column, "from 0 to 100 {system.length_unit}")
}

pub fn weight(row: Row, column: Str, system: Units) -> Weight {
  system.weight(measured(row, column))
    else fail unreadable(row, column, "from 0 to 10,000 {system.weight_unit}")
}

pub fn length_limit(row: Row, column: Str, system: Units) -> Size {
  system.length_limit(measured(row, column))
    else fail unreadable(row, column, "a length such as 22 {system.length_unit}")
}

pub fn volume_limit(row: Row, column: Str, system: Units) -> Size {
  units.volume_limit(plain_number(row, column))
    else fail unreadable(row, column, "a plain number of {system.length_unit}³, such as 1728")
}

pub fn price(row: Row, column: Str) -> Price {
  units.price(plain_number(row, column)) else fail unreadable(row, column, "an amount such as 1.25")
}

pub fn count(row: Row, column: Str, most: Int) -> Int {
  if plain_number(row, column).to_int() is some(number) and 1 <= number <= most { return number }
  fail unreadable(row, column, "a whole number from 1 to {most.with_commas()}")
}
