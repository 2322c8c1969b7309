// Splits pasted text into rows, and finds its columns by their headings.
import csv { QuoteMode, Separator }
import unicode
import ./units { Cell }

pub data Problem { line: Size, message: Text }

// `name` is the usual heading, and `aliases` are others that exports use, the likeliest first. The
// `preferred` ones say more than `name` does, as "inside length" does beside "length".
// `harmless` has the remarks in brackets that don't change what its cells mean. A heading that
// has one of the `telltales` in it was probably meant for this column. One that `needs_heading` has
// no place in a table without headings.
pub data Column {
  name: Text,
  preferred: List<Text> = [],
  aliases: List<Text> = [],
  harmless: List<Text> = [],
  telltales: List<Text> = [],
  is_required: Bool = true,
  needs_heading: Bool = false,
}

// `cells` has those that aren't blank, by their columns' names.
pub data Row { line: Size, cells: Map<Text, Cell> }

// A table that's been cut into rows, whose cells haven't been read yet.
pub data Grid { header: Header = Header {}, rows: List<Row> = [], problems: List<Problem> = [] }

// Why a row can't be read, in a sentence that says how to mend it.
pub data BadRow { message: Text }

// What could be read, and what was wrong with the rest. `unused` has the headings that weren't
// known.
pub data Sheet<T> { rows: List<T> = [], problems: List<Problem> = [], unused: List<Text> = [] }

type Heading { text: Text, position: Size, name: Text, unit: Text }
pub data FoundColumn { name: Text, position: Size, unit: Text = "" }

// Where a table's columns are. `headings` is empty if it has none. `missing` names the first
// required column that wasn't found, and `unused` has the headings that no column took. `doubts`
// has the reasons why reading just these columns could give a wrong figure.
pub data Header {
  headings: List<Text> = [],
  columns: List<FoundColumn> = [],
  missing: Text? = none,
  unused: List<Text> = [],
  doubts: List<Text> = [],
}

const separators: List<Separator> = ['\t', ';', ',']

// A cell such as `7,1` can make the wrong separator look likelier. So if the guess leads to
// problems, the others on the first line are tried, and the one that lets the most be read wins.
pub fn read_with<T: Owned>(
  text: Str,
  header_of: fn([Text]) -> Header,
  read_table: fn(Grid) -> Sheet<T>,
) -> Sheet<T> {
  guess = csv.guess_separator(text)
  var best = read_split_at(text, guess, header_of, read_table)
  for separator in separators {
    if best.problems.is_empty() { break }
    if separator == guess or not first_line(text).bytes.has(separator) { continue }
    other = read_split_at(text, separator, header_of, read_table)
    if other.rows.size > best.rows.size { best = other }
  }

  best
}

// A quoted cell may run over several lines, but so does one that a stray quote has opened. It's a
// problem if one of the lines inside it would make a good row.
fn read_split_at<T: Owned>(
  text: Str,
  separator: Separator,
  header_of: fn([Text]) -> Header,
  read_table: fn(Grid) -> Sheet<T>,
) -> Sheet<T> {
  cut = split(text, separator, :allow_stray, header_of)
  var found = read_table(cut)
  if not found.problems.is_empty() or not text.has('"') { return found }

  starts = Set.of(cut.rows.map(row => row.line))
  unquoted = split(text, separator, :off, header_of)
  quoted = unquoted.rows.filter(row => not starts.has(row.line))
  tried = read_table(Grid { header: unquoted.header, rows: quoted })
  unreadable = Set.of(tried.problems.map(problem => problem.line))
  message = "A quote on a line above makes this part of that line's cell. Take that quote out."
  for row in quoted {
    if not unreadable.has(row.line) { found.problems.push(Problem { line: row.line, message }) }
  }

  found
}

pub fn first_line(text: Str) -> Str { text.trim().cut('\n').0 }

// `header_of` finds the columns from the cells of the first line.
fn split(
  text: Str,
  separator: Separator,
  quotes: QuoteMode,
  header_of: fn([Text]) -> Header,
) -> Grid {
  // Unless a problem is reported, each line gives one row, except a first line of headings.
  claim if result.problems.is_empty() {
    split_lines(text, separator, quotes) returns all and {
      headings = all.size - result.rows.size
      0 <= headings <= 1
        and every i in 0..result.rows.size { result.rows[i].line == all[headings + i].0 }
    }
  }

  // Nor is any cell then left out without a word.
  claim if result.problems.is_empty() {
    split_lines(text, separator, quotes) returns all and is_all_accounted_for(all, result.header)
  }

  lines = split_lines(text, separator, quotes) catch error {
    message = "This can't be split into cells: {error.kind.message()}."
    return Grid { problems: [Problem { line: error.line, message }] }
  }

  (top, first_cells) = lines.first() else return Grid {}
  header = header_of(first_cells)
  has_headings = not header.headings.is_empty()
  unheaded: List<Problem> = if has_headings { unheaded_columns(header.headings, lines) } else { [] }
  if header.missing is some(name) {
    problem = Problem { line: top, message: "No column is headed “{name}”." }
    return Grid { problems: [problem] + unheaded }
  }

  problems = header.doubts.map(message => Problem { line: top, message }) + unheaded
  var grid = Grid { header, problems }
  start = if has_headings { 1 } else { 0 }
  for at, (line, cells) in lines[start..] {
    invariant if grid.problems.is_empty() {
      grid.rows.size == at and every i in 0..at { grid.rows[i].line == lines[start + i].0 }
    }

    if cells.size <= header.width() {
      grid.rows.push(header.row(line, cells))
    } else if not has_headings {
      grid.problems.push(Problem { line, message: "This has more cells than there are columns." })
    }
  }

  grid
}

// Each cell that holds anything is in a column that's read, or is under a heading that's listed as
// unused.
spec fn is_all_accounted_for(lines: [(Size, List<Text>)], header: Header) -> Bool {
  top = lines.first() else return true
  every line in lines {
    every position in 0..line.1.size {
      line.1[position] == ""
        or (any column in header.columns { column.position == position })
        or (position < top.1.size and header.unused.has(top.1[position]))
    }
  }
}

// A merged heading leaves blank ones after it. Each such column is reported once, at the first line
// that has anything in it.
fn unheaded_columns(headings: [Text], lines: [(Size, List<Text>)]) -> List<Problem> {
  claim result.is_empty() == every line in lines { is_under(headings, line.1) }

  var found = Map<Size, Problem>()
  for (line, cells) in lines {
    for position, cell in cells {
      if cell == "" or (headings.get(position) else "") != "" or found.has(position) { continue }
      message = "Column {position + 1} has no heading, but holds “{cell}”. Head it, or take it out."
      found[position] = Problem { line, message }
    }
  }

  found.values()
}

spec fn is_under(headings: [Text], cells: [Text]) -> Bool {
  every position in 0..cells.size {
    cells[position] == "" or (position < headings.size and headings[position] != "")
  }
}

// Leaves out blank lines, and the blank cells that spreadsheets put at the end of a line.
fn split_lines(text: Str, separator: Separator, quotes: QuoteMode) -> List<(Size, List<Text>)> {
  claim if succeeds {
    every line in result { line.1.last() is some(cell) and cell != "" }
  }

  repaired = csv.repair(text, separator, csv.Leniency { quotes, trim_around_quotes: true })
  var reader = csv.reader(repaired, separator)
  var lines = List<(Size, List<Text>)>()
  while reader.next() {
    cells: List<Text> = reader.row.map(cell => unicode.trim(cell))
    last = cells.find_last_where(cell => cell != "") else continue
    lines.push((reader.line, cells[..last + 1]))
  }

  lines
}

// `top` has the cells of a table's first line. If they aren't headings, the table has its columns
// in the order of `columns`. `placed` has any that the table's reader has already found there.
pub fn Header.new(top: [Text], columns: [Column], placed: [FoundColumn] = []) -> Header {
  header_in(top, columns, placed) else header_in_order(columns)
}

pub fn Header.heading_of(self, column: FoundColumn) -> Text { @headings[column.position] }

fn Header.width(self) -> Size {
  if @headings.is_empty() { @columns.size } else { @headings.size }
}

// One known word could be a product's name, so it takes two to make a line of headings.
fn header_in(cells: [Text], columns: [Column], placed: [FoundColumn]) -> Header? {
  claim if result is some(header) {
    header.headings == cells and every position in 0..cells.size {
      cells[position] == ""
        or (any column in header.columns { column.position == position })
        or header.unused.has(cells[position])
    }
  }

  var headings = List<Heading>()
  for position, cell in cells {
    if cell != "" and not is_taken(position, placed) { headings.push(heading_of(cell, position)) }
  }

  found = columns.filter_map(column => find_column(headings, column))
  if found.size + placed.size < 2 { return none }
  unused = headings.filter(it => not is_taken(it.position, found)).map(it => it.text)
  required = columns.filter(column => column.is_required).map(column => column.name)
  Header {
    headings: cells,
    columns: found + placed,
    missing: required.first_where(name => not found.any(column => column.name == name)),
    doubts: missed_columns(columns, found, unused) + twins(headings, found),
    unused,
  }
}

fn is_taken(position: Size, found: [FoundColumn]) -> Bool {
  found.any(column => column.position == position)
}

// Without an optional column, each row would get its default, whatever the paste says. One with a
// remark, such as "quantity (refunded)", doesn't count as found.
fn missed_columns(columns: [Column], found: [FoundColumn], unused: [Text]) -> List<Text> {
  var messages = List<Text>()
  for column in columns {
    if found.any(it => it.name == column.name and it.unit == "") { continue }
    for heading in unused {
      if column.telltales.any(word => heading.lower_ascii().contains(word)) {
        messages.push(
          "“{heading}” isn't read as the {column.name}. Head the right column “{column.name}”."
        )
      }
    }
  }

  messages
}

// Pounds and ounces may be two parts of one weight, or the same weight twice.
fn twins(headings: [Heading], found: [FoundColumn]) -> List<Text> {
  bare = headings.map(heading => without_unit(heading.text))
  var messages = List<Text>()
  for at, heading in headings {
    if not is_taken(heading.position, found) { continue }
    for other, twin in headings {
      if other != at and bare[other] == bare[at] {
        messages.push(
          "“{heading.text}” and “{twin.text}” may add up or repeat each other. Keep one, with the whole value in it."
        )
      }
    }
  }

  messages
}

const word_breaks: List<Text> = ["_", "-", ".", "(", ")", "[", "]", "\"", "\u{a0}"]

// The words of a heading in small letters, so "Weight (oz.)" and "weight_lb" both give "weight".
fn without_unit(heading: Str) -> List<Text> {
  var plain = unicode.lower(heading)
  for mark in word_breaks { plain = plain.replace(mark, " ") }
  var words: List<Text> = plain.words().list().map(word => "{word}")
  while words is [_, .., last] and units.looks_like_unit(last) { _ = words.pop() }
  words
}

fn header_in_order(columns: [Column]) -> Header {
  names = columns.filter(column => not column.needs_heading).map(column => column.name)
  found = List.filled_by(names.size, position => FoundColumn { name: names[position], position })
  Header { columns: found }
}

// A heading with a remark, such as "order (date)", is likelier to be about something else.
fn find_column(headings: [Heading], column: Column) -> FoundColumn? {
  names = column.preferred + [column.name] + column.aliases
  var matches = List<(Size, FoundColumn)>()
  for heading in headings {
    rank = names.find(heading.name) else continue
    unit: Text = if column.harmless.has(heading.unit) { "" } else { heading.unit }
    matches.push((rank, FoundColumn { name: column.name, position: heading.position, unit }))
  }

  matches.min_by(((rank, found)) => (rank >= column.preferred.size, is_remark(found.unit), rank))?.1
}

// Whether the brackets of a heading hold something other than a unit of length or weight.
pub fn is_remark(unit: Str) -> Bool { unit != "" and not units.is_unit(unit) }

// Reads "Weight (oz)" and "weight_oz" alike, and so too "Length (inside)" and "inside length".
fn heading_of(text: Str, position: Size) -> Heading {
  (name, unit) = name_and_unit(text)
  Heading { text, position, name, unit }
}

fn name_and_unit(heading: Str) -> (Text, Text) {
  plain = heading.lower_ascii().replace("_", " ").replace(")", "")
  if plain.cut('(') is (name, some(unit)) {
    if unit.trim() == "inside" { return ("inside {name.trim()}", "") }
    return (name.trim(), unit.trim())
  }

  if plain.cut_last(' ') is (name, some(unit)) and units.is_unit(unit) { return (name, unit) }
  (plain, "")
}

fn Header.row(self, line: Size, texts: [Text]) -> Row {
  var cells = Map<Text, Cell>()
  for column in @columns {
    if texts.get(column.position) is some(text) and text != "" {
      cells[column.name] = Cell { text, unit: column.unit }
    }
  }

  Row { line, cells }
}

pub fn read_rows<T: Owned>(grid: Grid, read_row: fn(Row) -> T fails BadRow) -> Sheet<T> {
  // No row is skipped without a word.
  claim result.rows.size + result.problems.size == grid.rows.size + grid.problems.size
  claim if result.problems.is_empty() {
    result.rows.size == grid.rows.size and every i in 0..grid.rows.size {
      if read_row(grid.rows[i]) returns record { identical(record, result.rows[i]) }
    }
  }

  var found = Sheet<T> { problems: grid.problems, unused: grid.header.unused }
  for at, row in grid.rows {
    invariant found.rows.size + found.problems.size == at + grid.problems.size

    record = read_row(row) catch bad {
      found.problems.push(Problem { line: row.line, message: bad.message })
      continue
    }

    found.rows.push(record)
  }

  found.problems.sort_by(problem => problem.line)
  found
}
