// Cuts text into rows, and puts each of their cells in its column.
import csv { QuoteMode, Separator }
import unicode
import ./header { Column, Header }
import ./sheet { Problem }
import ./units { Cell }

// `cells` has those that aren't blank, by their columns' names.
pub data Row { line: Size, cells: Map<Text, Cell> }

// A table that's been cut into rows, whose cells haven't been read yet.
pub data Grid { header: Header = Header {}, rows: List<Row> = [], problems: List<Problem> = [] }

type Line { number: Size, cells: List<Text> }

// `columns_for` is given the cells of the first line.
pub fn Grid.new(
  text: Str,
  separator: Separator,
  quotes: QuoteMode,
  columns_for: fn([Text]) -> List<Column>,
) -> Grid {
  // Unless a problem is reported, each line gives one row, except a first line of headings.
  claim if result.problems.is_empty() {
    split_lines(text, separator, quotes) returns all and {
      headings = all.size - result.rows.size
      0 <= headings <= 1
        and every i in 0..result.rows.size { result.rows[i].line == all[headings + i].number }
    }
  }

  // Nor is any cell then left out without a word.
  claim if result.problems.is_empty() {
    split_lines(text, separator, quotes) returns all and is_all_accounted_for(all, result.header)
  }

  // The header that says so is the one that the first line gives.
  claim if result.problems.is_empty() {
    split_lines(text, separator, quotes) returns all
      and if all.first() is some(top) {
        if columns_for(top.cells) returns wanted
            and Header(top.number, top.cells, wanted) returns found {
          result.header == found
        }
      }
  }

  lines = split_lines(text, separator, quotes) catch error {
    message = "This can't be split into cells: {error.kind.message()}."
    return Grid { problems: [Problem { line: error.line, message }] }
  }

  top = lines.first() else return Grid {}
  header = Header(top.number, top.cells, columns_for(top.cells))
  body = lines[if header.headings.is_empty() { 0 } else { 1 }..]
  strays = cells_with_no_column(body, header)
  if header.missing is some(name) {
    problem = Problem { line: top.number, message: "No column is headed “{name}”." }
    return Grid { problems: [problem] + strays }
  }

  // A line that's too wide is among the `strays`. It gives no row, since its cells may have
  // shifted.
  var rows = List<Row>()
  for at, line in body {
    invariant if strays.is_empty() {
      rows.size == at and every i in 0..at { rows[i].line == body[i].number }
    }

    if line.cells.size <= header.width() { rows.push(Row(line, header)) }
  }

  doubts = header.doubts.map(message => Problem { line: top.number, message })
  Grid { header, rows, problems: doubts + strays }
}

// Each cell that holds anything is in a column that's read, or is under a heading that's listed as
// unused.
spec fn is_all_accounted_for(lines: [Line], header: Header) -> Bool {
  top = lines.first() else return true
  every line in lines {
    every position in 0..line.cells.size {
      line.cells[position] == ""
        or (any column in header.columns { column.position == position })
        or (position < top.cells.size and header.unused.has(top.cells[position]))
    }
  }
}

// Leaves out blank lines, and the blank cells that spreadsheets put at the end of a line.
fn split_lines(text: Str, separator: Separator, quotes: QuoteMode) -> List<Line> {
  claim if succeeds {
    every line in result { line.cells.last() is some(cell) and cell != "" }
  }

  repaired = csv.repair(text, separator, csv.Leniency { quotes, trim_around_quotes: true })
  var reader = csv.reader(repaired, separator)
  var lines = List<Line>()
  while reader.next() {
    cells: List<Text> = reader.row.map(cell => unicode.trim(cell))
    last = cells.find_last_where(cell => cell != "") else continue
    lines.push(Line { number: reader.line, cells: cells[..last + 1] })
  }

  lines
}

// Reports the cells that are past the last column, or under a blank heading.
fn cells_with_no_column(lines: [Line], header: Header) -> List<Problem> {
  if not header.headings.is_empty() { return unheaded_columns(header.headings, lines) }

  message = "This has more cells than there are columns."
  lines
    .filter(line => line.cells.size > header.width())
    .map(line => Problem { line: line.number, message })
}

// A merged heading leaves blank ones after it. Each such column is reported once, at the first line
// that has anything in it, and so is each column that's past the last heading.
fn unheaded_columns(headings: [Text], lines: [Line]) -> List<Problem> {
  claim result.is_empty() == every line in lines { is_under(headings, line.cells) }

  var found = Map<Size, Problem>()
  for line in lines {
    for position, cell in line.cells {
      if cell == "" or (headings.get(position) else "") != "" or found.has(position) { continue }
      message = "Column {position + 1} has no heading, but holds “{cell}”. Head it, or take it out."
      found[position] = Problem { line: line.number, message }
    }
  }

  found.values()
}

spec fn is_under(headings: [Text], cells: [Text]) -> Bool {
  every position in 0..cells.size {
    cells[position] == "" or (position < headings.size and headings[position] != "")
  }
}

fn Row.new(line: Line, header: Header) -> Row {
  var cells = Map<Text, Cell>()
  for column in header.columns {
    if line.cells.get(column.position) is some(text) and text != "" {
      cells[column.name] = Cell { text, unit: column.unit }
    }
  }

  Row { line: line.number, cells }
}
