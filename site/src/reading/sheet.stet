// What a table says once each of its rows has been read, and what's wrong with it.
import ./grid { Grid, Row }

pub data Problem { line: Size, message: Text }

// Why a row can't be read, in a sentence that says how to mend it.
pub data BadRow { message: Text }

// What could be read, and what was wrong with the rest. `unused` has the headings that weren't
// known.
pub data Sheet<T> { rows: List<T> = [], problems: List<Problem> = [], unused: List<Text> = [] }

pub fn read_rows<T: Owned>(grid: Grid, read_row: fn(Row) -> T fails BadRow) -> Sheet<T> {
  // No row is skipped without a word.
  claim result.rows.size + result.problems.size == grid.rows.size + grid.problems.size
  claim if result.problems.is_empty() {
    result.rows.size == grid.rows.size and every i in 0..grid.rows.size {
      if read_row(grid.rows[i]) returns record { identical(record, result.rows[i]) }
    }
  }

  var found = Sheet<T> { problems: grid.problems, unused: grid.header.unused }
  for at, row in grid.rows {
    invariant found.rows.size + found.problems.size == at + grid.problems.size

    record = read_row(row) catch bad {
      found.problems.push(Problem { line: row.line, message: bad.message })
      continue
    }

    found.rows.push(record)
  }

  found.problems.sort_by(problem => problem.line)
  found
}
