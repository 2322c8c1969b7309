// Finds a table's columns by their headings, or else by their order.
import ./headings { Heading, is_remark }

// `name` is the usual heading, and `aliases` are others that exports use, the likeliest first. The
// `preferred` ones say more than `name` does, as "inside length" does beside "length".
// `harmless` has the remarks in brackets that don't change what its cells mean. A heading that
// has one of the `telltales` in it was probably meant for this column. One that `needs_heading` has
// no place in a table without headings. One with a `position` isn't looked for, since the table's
// reader has already found its heading.
pub data Column {
  name: Text,
  preferred: List<Text> = [],
  aliases: List<Text> = [],
  harmless: List<Text> = [],
  telltales: List<Text> = [],
  is_required: Bool = true,
  needs_heading: Bool = false,
  position: Size? = none,
}

pub data FoundColumn { name: Text, position: Size, unit: Text = "" }

// Where a table's columns are. `headings` are on `line`, and are empty if it has none. `missing`
// names the first required column that wasn't found, and `unused` has the headings that no column
// took. `doubts` has the reasons why reading just these columns could give a wrong figure.
pub data Header {
  line: Size = 0,
  headings: List<Text> = [],
  columns: List<FoundColumn> = [],
  missing: Text? = none,
  unused: List<Text> = [],
  doubts: List<Text> = [],
}

// `top` has the cells of a table's first line. If they aren't headings, the table has its columns
// in the order of `columns`.
pub fn Header.new(line: Size, top: [Text], columns: [Column]) -> Header {
  header_in(line, top, columns) else header_in_order(columns)
}

pub fn Header.width(self) -> Size {
  if @headings.is_empty() { @columns.size } else { @headings.size }
}

fn header_in_order(columns: [Column]) -> Header {
  names = columns.filter(column => not column.needs_heading).map(column => column.name)
  found = List.filled_by(names.size, position => FoundColumn { name: names[position], position })
  Header { columns: found }
}

// One known word could be a product's name, so it takes two to make a line of headings.
fn header_in(line: Size, cells: [Text], columns: [Column]) -> Header? {
  claim if result is some(header) {
    header.headings == cells and every position in 0..cells.size {
      cells[position] == ""
        or (any column in header.columns { column.position == position })
        or header.unused.has(cells[position])
    }
  }

  placed = columns.filter_map(it => FoundColumn { name: it.name, position: try it.position })
  var headings = List<Heading>()
  for position, cell in cells {
    invariant every done in 0..position {
      cells[done] == ""
        or is_taken(done, placed)
        or any heading in headings { heading.position == done and heading.text == cells[done] }
    }

    if cell != "" and not is_taken(position, placed) { headings.push(Heading(cell, position)) }
  }

  found = columns.filter_map(column => find_column(headings, column))
  if found.size + placed.size < 2 { return none }
  unused = headings.filter(it => not is_taken(it.position, found)).map(it => it.text)
  required = columns.filter(column => column.is_required).map(column => column.name)
  Header {
    line,
    headings: cells,
    columns: found + placed,
    missing: required.first_where(name => not found.any(column => column.name == name)),
    doubts: missed_columns(columns, found, unused) + twins(headings, found),
    unused,
  }
}

fn is_taken(position: Size, found: [FoundColumn]) -> Bool {
  found.any(column => column.position == position)
}

// A heading with a remark, such as "order (date)", is likelier to be about something else.
fn find_column(headings: [Heading], column: Column) -> FoundColumn? {
  if column.position is not none { return none }
  names = column.preferred + [column.name] + column.aliases
  var matches = List<(Size, FoundColumn)>()
  for heading in headings {
    rank = names.find(heading.name) else continue
    unit: Text = if column.harmless.has(heading.unit) { "" } else { heading.unit }
    matches.push((rank, FoundColumn { name: column.name, position: heading.position, unit }))
  }

  matches.min_by(((rank, found)) => (rank >= column.preferred.size, is_remark(found.unit), rank))?.1
}

// Without an optional column, each row would get its default, whatever the paste says. One with a
// remark, such as "quantity (refunded)", doesn't count as found.
fn missed_columns(columns: [Column], found: [FoundColumn], unused: [Text]) -> List<Text> {
  var messages = List<Text>()
  for column in columns {
    if found.any(it => it.name == column.name and it.unit == "") { continue }
    for heading in unused {
      if column.telltales.any(word => heading.lower_ascii().contains(word)) {
        messages.push(
          "“{heading}” isn't read as the {column.name}. Head the right column “{column.name}”."
        )
      }
    }
  }

  messages
}

// Pounds and ounces may be two parts of one weight, or the same weight twice.
fn twins(headings: [Heading], found: [FoundColumn]) -> List<Text> {
  subjects = headings.map(heading => heading.subject())
  var messages = List<Text>()
  for at, heading in headings {
    if not is_taken(heading.position, found) { continue }
    for other, twin in headings {
      if other != at and subjects[other] == subjects[at] {
        messages.push(
          "“{heading.text}” and “{twin.text}” may add up or repeat each other. Keep one, with the whole value in it."
        )
      }
    }
  }

  messages
}
