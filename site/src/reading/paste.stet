// Reads pasted text as a table, though its separator isn't known and its quotes may be stray.
import csv { Separator }
import ./grid { Grid }
import ./header { Column }
import ./sheet { Problem, Sheet }

const separators: List<Separator> = ['\t', ';', ',']

// `columns_for` gives the columns to look for, which may depend on the cells of the first line, and
// `read_table` reads the rows.
//
// A cell such as `7,1` can make the wrong separator look likelier. So if the guess leads to
// problems, the others on the first line are tried, and the one that lets the most be read wins.
pub fn read<T: Owned>(
  text: Str,
  columns_for: fn([Text]) -> List<Column>,
  read_table: fn(Grid) -> Sheet<T>,
) -> Sheet<T> {
  guess = csv.guess_separator(text)
  var best = read_split_at(text, guess, columns_for, read_table)
  for separator in separators {
    if best.problems.is_empty() { break }
    if separator == guess or not first_line(text).bytes.has(separator) { continue }
    other = read_split_at(text, separator, columns_for, read_table)
    if other.rows.size > best.rows.size { best = other }
  }

  best
}

// A quoted cell may run over several lines, but so does one that a stray quote has opened. It's a
// problem if one of the lines inside it would make a good row.
fn read_split_at<T: Owned>(
  text: Str,
  separator: Separator,
  columns_for: fn([Text]) -> List<Column>,
  read_table: fn(Grid) -> Sheet<T>,
) -> Sheet<T> {
  cut = Grid(text, separator, :allow_stray, columns_for)
  var found = read_table(cut)
  if not found.problems.is_empty() or not text.has('"') { return found }

  starts = Set.of(cut.rows.map(row => row.line))
  unquoted = Grid(text, separator, :off, columns_for)
  quoted = unquoted.rows.filter(row => not starts.has(row.line))
  tried = read_table(Grid { header: unquoted.header, rows: quoted })
  unreadable = Set.of(tried.problems.map(problem => problem.line))
  message = "A quote on a line above makes this part of that line's cell. Take that quote out."
  for row in quoted {
    if not unreadable.has(row.line) { found.problems.push(Problem { line: row.line, message }) }
  }

  found
}

pub fn first_line(text: Str) -> Str { text.trim().cut('\n').0 }
