// Reads pasted text as a table, though its separator isn't known and its quotes may be stray.
import csv { Separator }
import ./grid { Grid }
import ./header { Header }
import ./sheet { Problem, Sheet }

const separators: List<Separator> = ['\t', ';', ',']

// `header_of` finds the table's columns from its first line, and `read_table` reads its rows.
//
// A cell such as `7,1` can make the wrong separator look likelier. So if the guess leads to
// problems, the others on the first line are tried, and the one that lets the most be read wins.
pub fn read<T: Owned>(
  text: Str,
  header_of: fn([Text]) -> Header,
  read_table: fn(Grid) -> Sheet<T>,
) -> Sheet<T> {
  guess = csv.guess_separator(text)
  var best = read_split_at(text, guess, header_of, read_table)
  for separator in separators {
    if best.problems.is_empty() { break }
    if separator == guess or not first_line(text).bytes.has(separator) { continue }
    other = read_split_at(text, separator, header_of, read_table)
    if other.rows.size > best.rows.size { best = other }
  }

  best
}

// A quoted cell may run over several lines, but so does one that a stray quote has opened. It's a
// problem if one of the lines inside it would make a good row.
fn read_split_at<T: Owned>(
  text: Str,
  separator: Separator,
  header_of: fn([Text]) -> Header,
  read_table: fn(Grid) -> Sheet<T>,
) -> Sheet<T> {
  cut = Grid(text, separator, :allow_stray, header_of)
  var found = read_table(cut)
  if not found.problems.is_empty() or not text.has('"') { return found }

  starts = Set.of(cut.rows.map(row => row.line))
  unquoted = Grid(text, separator, :off, header_of)
  quoted = unquoted.rows.filter(row => not starts.has(row.line))
  tried = read_table(Grid { header: unquoted.header, rows: quoted })
  unreadable = Set.of(tried.problems.map(problem => problem.line))
  message = "A quote on a line above makes this part of that line's cell. Take that quote out."
  for row in quoted {
    if not unreadable.has(row.line) { found.problems.push(Problem { line: row.line, message }) }
  }

  found
}

pub fn first_line(text: Str) -> Str { text.trim().cut('\n').0 }
