// Picks a few columns of a table of costs, so that the rows' cheapest entries add up to little.
// This is the p-median problem. Its best answer is costly to find, so this climbs to a good one
// from several starts.
import random

const random_starts = 6

// `fallback` is what each row costs when none of the picked columns is cheaper. The climbs often
// meet, so `tried` remembers the totals for each set of columns.
pub type CostTable {
  columns: List<List<Int>>,
  fallback: List<Int>,
  bargains: List<Bargains>,
  tried: Map<List<Size>, List<Int>> = Map(),
}

// The columns that beat a row's fallback, cheapest first, and their entries.
type Bargains { columns: List<Size>, entries: List<Int> }

pub fn CostTable.new(take columns: List<List<Int>>, take fallback: List<Int>) -> CostTable {
  all: List<Size> = List.filled_by(columns.size, column => column)
  bargains = List.filled_by(fallback.size, row => {
    entries = columns.map(it => it[row])
    cheap = all.filter(it => entries[it] < fallback[row]).sorted_by(it => entries[it])
    Bargains { entries: cheap.map(it => entries[it]), columns: cheap }
  })

  CostTable { columns, fallback, bargains }
}

type Pick { columns: List<Size>, total: Int }
  claim @columns.all_distinct(column => column)

// Returns up to `count` columns, each of which saves something.
pub fn CostTable.pick(edit self, count: Size) -> List<Size> {
  claim result.all_distinct(column => column)

  // The seed is fixed, so that the same question always gets the same answer.
  var rng = random.new(1)
  all: List<Size> = List.filled_by(@columns.size, column => column)
  var best = @improved(@greedy(count))
  for _ in 0..random_starts {
    other = @improved(rng.sample(all, count))
    if other.total < best.total { best = other }
  }

  @without_spares(best)
}

fn CostTable.greedy(edit self, count: Size) -> List<Size> {
  claim result.all_distinct(column => column)

  var picked = List<Size>()
  while picked.size < count and @best_addition(picked) is some(more) { picked = more.columns }
  picked
}

// Swaps the oldest column for its best replacement, until a whole round of swaps gains nothing. In
// a tie the old column stays, or the swaps that had been tried would have to be tried again.
fn CostTable.improved(edit self, start: [Size]) -> Pick {
  proved require start.all_distinct(column => column)

  var best = Pick { columns: start, total: @row_costs(start).sum() }
  var fruitless = 0
  while fruitless < start.size and @best_addition(best.columns[1..]) is some(swapped) {
    if swapped.total < best.total {
      (best, fruitless) = (swapped, 1)
    } else {
      best = Pick { ..best, columns: best.columns[1..] + [best.columns[0]] }
      fruitless += 1
    }
  }

  best
}

fn CostTable.best_addition(edit self, picked: [Size]) -> Pick? {
  proved require picked.all_distinct(column => column)

  known = picked.sorted()
  if not @tried.has(known) { @tried[known] = @totals_with_each(picked) }
  var best: Pick? = none
  for column, total in @tried[known] {
    if picked.has(column) { continue }
    if best is some(found) and found.total <= total { continue }
    best = Pick { columns: picked + [column], total }
  }

  best
}

// What the rows would add up to with each column added. Few columns beat the picked ones in a row,
// so this only looks at those.
fn CostTable.totals_with_each(self, picked: [Size]) -> List<Int> {
  costs = @row_costs(picked)
  var totals = List.filled(@columns.size, costs.sum())
  for row, cost in costs {
    bargains = @bargains[row]
    for at, entry in bargains.entries {
      if entry >= cost { break }
      totals[bargains.columns[at]] -= cost - entry
    }
  }

  totals
}

fn CostTable.without_spares(self, pick: Pick) -> List<Size> {
  var kept = pick.columns
  for column in pick.columns {
    others = kept.filter(other => other != column)
    if @row_costs(others).sum() == pick.total { kept = others }
  }

  kept
}

fn CostTable.row_costs(self, picked: [Size]) -> List<Int> {
  var costs = @fallback
  for column in picked {
    for row, entry in @columns[column] { costs[row] = min(costs[row], entry) }
  }

  costs
}
