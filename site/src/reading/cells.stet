// Reads one cell of a row, or fails with a sentence that says how to mend it.
import ../rules/measures { Dimensions, Length, Price, Thickness, Weight }
import ./sheet { Row }
import ./units { Cell, Rounding, Units }

pub data BadRow { message: Text }

fn cell(row: Row, column: Str) -> Cell {
  row.cells.get(column) else fail BadRow { message: "The {column} is missing." }
}

fn unreadable(row: Row, column: Str, wanted: Str) -> BadRow {
  unit = cell(row, column).unit
  if unit != "" and not units.is_unit(unit) {
    return BadRow {
      message: "The {column} “{text(row, column)}” can't be read as “{unit}”, which its heading gives as the unit.",
    }
  }

  BadRow { message: "The {column} “{cell(row, column).text}” isn't {wanted}." }
}

pub fn text(row: Row, column: Str) -> Text { cell(row, column).text }

pub fn dimensions(row: Row, system: Units, rounding: Rounding) -> Dimensions {
  Dimensions(
    side(row, "length", system, rounding),
    side(row, "width", system, rounding),
    side(row, "height", system, rounding),
  ).laid_flat()
}

fn side(row: Row, column: Str, system: Units, rounding: Rounding) -> Length {
  system.length(cell(row, column), rounding)
    else fail unreadable(row, column, "from 0.01 to 1,000 {system.length_unit}")
}

pub fn thickness(row: Row, column: Str, system: Units) -> Thickness {
  system.thickness(cell(row, column))
    else fail unreadable(row, column, "from 0 to 100 {system.length_unit}")
}

pub fn weight(row: Row, column: Str, system: Units) -> Weight {
  system.weight(cell(row, column))
    else fail unreadable(row, column, "from 0 to 10,000 {system.weight_unit}")
}

pub fn price(row: Row) -> Price {
  units.price(text(row, "price")) else fail unreadable(row, "price", "an amount such as 1.25")
}

pub fn count(row: Row, column: Str, most: Int) -> Int {
  if text(row, column).to_int() is some(number) and 1 <= number <= most { return number }
  fail unreadable(row, column, "a whole number from 1 to {most.with_commas()}")
}
