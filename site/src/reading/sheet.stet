// Splits pasted text into rows, and finds its columns by their headings.
import csv { QuoteMode, Separator }
import unicode
import ./units { Cell }
import ./zones

pub data Problem { line: Size, message: Text }

// `name` is the usual heading, and `aliases` are others that exports use, the likeliest first. The
// `preferred` ones say more than `name` does, as "inside length" does beside "length".
// `harmless` has the remarks in brackets that don't change what its cells mean. A heading that
// has one of the `telltales` in it was probably meant for this column. One that `needs_heading` has
// no place in a table without headings. One that `may_be_by_zone` can have a column for each zone
// in its place.
pub data Column {
  name: Text,
  preferred: List<Text> = [],
  aliases: List<Text> = [],
  harmless: List<Text> = [],
  telltales: List<Text> = [],
  is_required: Bool = true,
  needs_heading: Bool = false,
  may_be_by_zone: Bool = false,
}

// `cells` has those that aren't blank, by their columns' names. `zones` has the zones that have
// columns of their own, which are named by `for_zone`.
pub data Row { line: Size, cells: Map<Text, Cell>, zones: List<Text> = [] }

pub fn for_zone(column: Str, zone: Str) -> Text { "zone {zone} {column}" }

// Why a row can't be read, in a sentence that says how to mend it.
pub data BadRow { message: Text }

// What could be read, and what was wrong with the rest. `unused` has the headings that weren't
// known.
pub data Sheet<T> { rows: List<T> = [], problems: List<Problem> = [], unused: List<Text> = [] }

type Heading { name: Text, unit: Text }
type FoundColumn { name: Text, position: Size, unit: Text = "" }

// `doubts` has the reasons why reading just these columns could give a wrong figure.
type Header {
  columns: List<FoundColumn>,
  width: Size,
  zones: List<Text> = [],
  unused: List<Text> = [],
  doubts: List<Text> = [],
}

const separators: List<Separator> = ['\t', ';', ',']

// A cell such as `7,1` can make the wrong separator look likelier. So if the guess leads to
// problems, the others on the first line are tried, and the one that lets the most be read wins.
pub fn read_with<T: Owned>(
  text: Str,
  columns: [Column],
  read_table: fn(Sheet<Row>) -> Sheet<T>,
) -> Sheet<T> {
  guess = csv.guess_separator(text)
  var best = read_split_at(text, guess, columns, read_table)
  for separator in separators {
    if best.problems.is_empty() { break }
    if separator == guess or not first_line(text).bytes.has(separator) { continue }
    other = read_split_at(text, separator, columns, read_table)
    if other.rows.size > best.rows.size { best = other }
  }

  best
}

// A quoted cell may run over several lines, but so does one that a stray quote has opened. It's a
// problem if one of the lines inside it would make a good row.
fn read_split_at<T: Owned>(
  text: Str,
  separator: Separator,
  columns: [Column],
  read_table: fn(Sheet<Row>) -> Sheet<T>,
) -> Sheet<T> {
  cut = split(text, separator, :allow_stray, columns)
  var found = read_table(cut)
  if not found.problems.is_empty() or not text.has('"') { return found }

  starts = Set.of(cut.rows.map(row => row.line))
  quoted = split(text, separator, :off, columns).rows.filter(row => not starts.has(row.line))
  unreadable = Set.of(read_table(Sheet { rows: quoted }).problems.map(problem => problem.line))
  message = "A quote on a line above makes this part of that line's cell. Take that quote out."
  for row in quoted {
    if not unreadable.has(row.line) { found.problems.push(Problem { line: row.line, message }) }
  }

  found
}

pub fn first_line(text: Str) -> Str { text.trim().cut('\n').0 }

// Text with no headings has its columns in the order of `columns`.
fn split(text: Str, separator: Separator, quotes: QuoteMode, columns: [Column]) -> Sheet<Row> {
  // Unless a problem is reported, each line gives one row, except a first line of headings.
  claim if result.problems.is_empty() {
    split_lines(text, separator, quotes) returns all and {
      headings = all.size - result.rows.size
      0 <= headings <= 1
        and every i in 0..result.rows.size { result.rows[i].line == all[headings + i].0 }
    }
  }

  // Nor is any cell then left out without a word.
  claim if result.problems.is_empty() {
    split_lines(text, separator, quotes) returns all
      and is_all_accounted_for(all, columns, result.unused)
  }

  lines = split_lines(text, separator, quotes) catch error {
    message = "This can't be split into cells: {error.kind.message()}."
    return Sheet { problems: [Problem { line: error.line, message }] }
  }

  (top, first_cells) = lines.first() else return Sheet {}
  named = header_in(first_cells, columns)
  header = named else header_in_order(columns)
  unheaded: List<Problem> = if named is none { [] } else { unheaded_columns(first_cells, lines) }
  if columns.first_where(column => column.is_required and not header.has(column)) is some(missing) {
    problem = Problem { line: top, message: "No column is headed “{missing.name}”." }
    return Sheet { problems: [problem] + unheaded }
  }

  problems = header.doubts.map(message => Problem { line: top, message }) + unheaded
  var sheet = Sheet<Row> { problems, unused: header.unused }
  start = if named is none { 0 } else { 1 }
  for at, (line, cells) in lines[start..] {
    invariant if sheet.problems.is_empty() {
      sheet.rows.size == at and every i in 0..at { sheet.rows[i].line == lines[start + i].0 }
    }

    if cells.size <= header.width {
      sheet.rows.push(header.row(line, cells))
    } else if named is none {
      sheet.problems.push(Problem { line, message: "This has more cells than there are columns." })
    }
  }

  sheet
}

// Each cell that holds anything is in a column that's read, or is under one of the `unused`
// headings.
spec fn is_all_accounted_for(
  lines: [(Size, List<Text>)],
  columns: [Column],
  unused: [Text],
) -> Bool {
  top = lines.first() else return true
  header = header_in(top.1, columns) else header_in_order(columns)
  every line in lines {
    every position in 0..line.1.size {
      line.1[position] == ""
        or (any column in header.columns { column.position == position })
        or (position < top.1.size and unused.has(top.1[position]))
    }
  }
}

// A merged heading leaves blank ones after it. Each such column is reported once, at the first line
// that has anything in it.
fn unheaded_columns(headings: [Text], lines: [(Size, List<Text>)]) -> List<Problem> {
  claim result.is_empty() == every line in lines { is_under(headings, line.1) }

  var found = Map<Size, Problem>()
  for (line, cells) in lines {
    for position, cell in cells {
      if cell == "" or (headings.get(position) else "") != "" or found.has(position) { continue }
      message = "Column {position + 1} has no heading, but holds “{cell}”. Head it, or take it out."
      found[position] = Problem { line, message }
    }
  }

  found.values()
}

spec fn is_under(headings: [Text], cells: [Text]) -> Bool {
  every position in 0..cells.size {
    cells[position] == "" or (position < headings.size and headings[position] != "")
  }
}

// Leaves out blank lines, and the blank cells that spreadsheets put at the end of a line.
fn split_lines(text: Str, separator: Separator, quotes: QuoteMode) -> List<(Size, List<Text>)> {
  claim if succeeds {
    every line in result { line.1.last() is some(cell) and cell != "" }
  }

  repaired = csv.repair(text, separator, csv.Leniency { quotes, trim_around_quotes: true })
  var reader = csv.reader(repaired, separator)
  var lines = List<(Size, List<Text>)>()
  while reader.next() {
    cells: List<Text> = reader.row.map(cell => unicode.trim(cell))
    last = cells.find_last_where(cell => cell != "") else continue
    lines.push((reader.line, cells[..last + 1]))
  }

  lines
}

// One known word could be a product's name, so it takes two to make a line of headings.
fn header_in(cells: [Text], columns: [Column]) -> Header? {
  claim if result is some(header) {
    header.width == cells.size and every position in 0..cells.size {
      cells[position] == ""
        or (any column in header.columns { column.position == position })
        or header.unused.has(cells[position])
    }
  }

  by_zone = zone_columns(cells, columns)

  // Otherwise "Zone M" would be taken for a zone in meters.
  var others: List<Text> = copy cells
  for it in by_zone {
    invariant others.size == cells.size and every position in 0..cells.size {
      others[position] == cells[position] or any zone in by_zone { zone.found.position == position }
    }

    others[it.found.position] = ""
  }

  headings = others.map(cell => heading_of(cell))
  found = columns.filter_map(column => find_column(headings, column))
  if found.size + by_zone.size < 2 { return none }
  var unused = List<Text>()
  for position, cell in others {
    if cell != "" and not found.any(column => column.position == position) { unused.push(cell) }
  }

  Header {
    columns: found + by_zone.map(it => it.found),
    width: cells.size,
    zones: by_zone.map(it => it.zone),
    doubts: missed_columns(columns, found, unused)
      + twins(others, found)
      + zone_clashes(cells, found, by_zone),
    unused,
  }
}

// `replaces` names the column that this is one zone's part of.
type ZoneColumn { zone: Text, replaces: Text, found: FoundColumn }

fn zone_columns(cells: [Text], columns: [Column]) -> List<ZoneColumn> {
  column = columns.first_where(it => it.may_be_by_zone) else return []
  var all = List<ZoneColumn>()
  for position, cell in cells {
    zone = zones.in_heading(cell, column.harmless) else continue
    found = FoundColumn { name: for_zone(column.name, zone), position }
    all.push(ZoneColumn { zone, replaces: column.name, found })
  }

  all
}

fn zone_clashes(cells: [Text], found: [FoundColumn], by_zone: [ZoneColumn]) -> List<Text> {
  first = by_zone.first() else return []
  var messages = found
    .filter(column => column.name == first.replaces or column.name == "zone")
    .map(
      column => "“{cells[column.position]}” can't be beside a column for one zone, such as “{cells[first.found.position]}”. Keep one kind."
    )

  var headings = Map<Text, Text>()
  for it in by_zone {
    (zone, heading) = (zones.key_of(it.zone), cells[it.found.position])
    if headings.get(zone) is some(earlier) {
      messages.push("“{earlier}” and “{heading}” are the same zone. Keep one.")
    }

    headings[zone] = heading
  }

  messages
}

// Without an optional column, each row would get its default, whatever the paste says. One with a
// remark, such as "quantity (refunded)", doesn't count as found.
fn missed_columns(columns: [Column], found: [FoundColumn], unused: [Text]) -> List<Text> {
  var messages = List<Text>()
  for column in columns {
    if found.any(it => it.name == column.name and it.unit == "") { continue }
    for heading in unused {
      if column.telltales.any(word => heading.lower_ascii().contains(word)) {
        messages.push(
          "“{heading}” isn't read as the {column.name}. Head the right column “{column.name}”."
        )
      }
    }
  }

  messages
}

// Pounds and ounces may be two parts of one weight, or the same weight twice.
fn twins(cells: [Text], found: [FoundColumn]) -> List<Text> {
  bare = cells.map(cell => without_unit(cell))
  var messages = List<Text>()
  for position, cell in cells {
    if not found.any(column => column.position == position) { continue }
    for other, twin in cells {
      if other != position and bare[other] == bare[position] {
        messages.push(
          "“{cell}” and “{twin}” may add up or repeat each other. Keep one, with the whole value in it."
        )
      }
    }
  }

  messages
}

const word_breaks: List<Text> = ["_", "-", ".", "(", ")", "[", "]", "\"", "\u{a0}"]

// The words of a heading in small letters, so "Weight (oz.)" and "weight_lb" both give "weight".
fn without_unit(heading: Str) -> List<Text> {
  var plain = unicode.lower(heading)
  for mark in word_breaks { plain = plain.replace(mark, " ") }
  var words: List<Text> = plain.words().list().map(word => "{word}")
  while words is [_, .., last] and units.looks_like_unit(last) { _ = words.pop() }
  words
}

fn header_in_order(columns: [Column]) -> Header {
  names = columns.filter(column => not column.needs_heading).map(column => column.name)
  found = List.filled_by(names.size, position => FoundColumn { name: names[position], position })
  Header { columns: found, width: names.size }
}

// A heading with a remark, such as "order (date)", is likelier to be about something else.
fn find_column(headings: [Heading], column: Column) -> FoundColumn? {
  names = column.preferred + [column.name] + column.aliases
  var matches = List<(Size, FoundColumn)>()
  for position, heading in headings {
    rank = names.find(heading.name) else continue
    unit: Text = if column.harmless.has(heading.unit) { "" } else { heading.unit }
    matches.push((rank, FoundColumn { name: column.name, position, unit }))
  }

  matches.min_by(((rank, found)) => (rank >= column.preferred.size, is_remark(found.unit), rank))?.1
}

// Whether the brackets of a heading hold something other than a unit of length or weight.
pub fn is_remark(unit: Str) -> Bool { unit != "" and not units.is_unit(unit) }

// Reads "Weight (oz)" and "weight_oz" alike, and so too "Length (inside)" and "inside length".
fn heading_of(cell: Str) -> Heading {
  plain = cell.lower_ascii().replace("_", " ").replace(")", "")
  if plain.cut('(') is (name, some(unit)) {
    if unit.trim() == "inside" { return Heading { name: "inside {name.trim()}", unit: "" } }
    return Heading { name: name.trim(), unit: unit.trim() }
  }

  if plain.cut_last(' ') is (name, some(unit)) and units.is_unit(unit) {
    return Heading { name, unit }
  }

  Heading { name: plain, unit: "" }
}

fn Header.has(self, column: Column) -> Bool {
  @columns.any(found => found.name == column.name)
    or (column.may_be_by_zone and not @zones.is_empty())
}

fn Header.row(self, line: Size, texts: [Text]) -> Row {
  var cells = Map<Text, Cell>()
  for column in @columns {
    if texts.get(column.position) is some(text) and text != "" {
      cells[column.name] = Cell { text, unit: column.unit }
    }
  }

  Row { line, cells, zones: @zones }
}

pub fn read_rows<T: Owned>(split: Sheet<Row>, read_row: fn(Row) -> T fails BadRow) -> Sheet<T> {
  // No row is skipped without a word.
  claim result.rows.size + result.problems.size == split.rows.size + split.problems.size
  claim if result.problems.is_empty() {
    result.rows.size == split.rows.size and every i in 0..split.rows.size {
      if read_row(split.rows[i]) returns record { identical(record, result.rows[i]) }
    }
  }

  var found = Sheet<T> { problems: split.problems, unused: split.unused }
  for at, row in split.rows {
    invariant found.rows.size + found.problems.size == at + split.problems.size

    record = read_row(row) catch bad {
      found.problems.push(Problem { line: row.line, message: bad.message })
      continue
    }

    found.rows.push(record)
  }

  found.problems.sort_by(problem => problem.line)
  found
}
