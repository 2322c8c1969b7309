// Ways to paste a table, for the tests of all four.
import ../rules/shop { Product }
import ./product_table
import ./sheet { Problem }

pub fn complaints(problems: [Problem]) -> List<Text> {
  problems.map(problem => "{problem.line}: {problem.message}")
}

// They're all one size, so only their skus tell them apart.
pub fn lookalikes() -> List<Product> {
  product_table.read(
    "MUG,1,1,1,1,0,Thing\nMUG-2,1,1,1,1,0,Thing\nTEA,1,1,1,1,0,Thing",
    :imperial,
    0,
  ).rows
}

pub table Separator | sign: Str {
  comma             | ","
  semicolon         | ";"
  tab               | "\t"
}

pub data Paste { separator: Separator, is_from_windows: Bool }

pub fn Paste.line(self, row: [Text]) -> Text {
  sign = @separator.sign
  quoted = row.map(cell => if cell.contains(sign) { "\"{cell}\"" } else { cell })
  quoted.join(sign) + (if @is_from_windows { "\r\n" } else { "\n" })
}

// A heading, and the one cell that's under it.
pub type Entry = (Text, Text)

pub fn one_row(entries: [Entry]) -> Text {
  "{entries.map(entry => entry.0).join(",")}\n{entries.map(entry => entry.1).join(",")}"
}

// Puts some of the `others` among the `wanted` columns. A pick says which one, and where.
pub fn mixed(wanted: [Entry], others: [Entry], picks: [(u8, u8)]) -> Text {
  var all: List<Entry> = copy wanted
  for (which, place) in picks {
    other = others[Int(which) % others.size]
    if not all.has(other) { all.insert(Int(place) % (all.size + 1), other) }
  }

  one_row(all)
}

// Puts in capitals each letter whose bit is set.
pub fn in_capitals(word: Str, bits: u16) -> Text {
  var text = ""
  for char in word.chars {
    letter = "{char}"
    is_capital = (bits >> (text.size % 16)) & 1 == 1
    text.add(if is_capital { letter.upper_ascii() } else { letter.lower_ascii() })
  }

  text
}
