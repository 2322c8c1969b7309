// Picks a few columns of a table of costs, so that the rows' cheapest entries add up to little.
// This is the p-median problem. Its best answer is costly to find, so this climbs to a good one
// from several starts.
import random

const random_starts = 6

// `fallback` is what each row costs when none of the picked columns is cheaper.
pub data CostTable { columns: List<List<Int>>, fallback: List<Int> }

type Pick { columns: List<Size>, total: Int }
  claim @columns.all_distinct(column => column)

// Returns up to `count` columns, each of which saves something.
pub fn CostTable.pick(self, count: Size) -> List<Size> {
  claim result.all_distinct(column => column)

  // The seed is fixed, so that the same question always gets the same answer.
  var rng = random.new(1)
  all: List<Size> = List.filled_by(@columns.size, column => column)
  var best = @improved(@greedy(count))
  for _ in 0..random_starts {
    other = @improved(rng.sample(all, count))
    if other.total < best.total { best = other }
  }

  @without_spares(best)
}

fn CostTable.greedy(self, count: Size) -> List<Size> {
  claim result.all_distinct(column => column)

  var picked = List<Size>()
  while picked.size < count and @best_addition(picked) is some(more) { picked = more.columns }
  picked
}

// Swaps the oldest column for its best replacement, until a whole round of swaps gains nothing. In
// a tie the old column stays, or the swaps that had been tried would have to be tried again.
fn CostTable.improved(self, start: [Size]) -> Pick {
  proved require start.all_distinct(column => column)

  var best = Pick { columns: start, total: @row_costs(start).sum() }
  var fruitless = 0
  while fruitless < start.size and @best_addition(best.columns[1..]) is some(swapped) {
    if swapped.total < best.total {
      (best, fruitless) = (swapped, 1)
    } else {
      best = Pick { ..best, columns: best.columns[1..] + [best.columns[0]] }
      fruitless += 1
    }
  }

  best
}

fn CostTable.best_addition(self, picked: [Size]) -> Pick? {
  proved require picked.all_distinct(column => column)

  costs = @row_costs(picked)
  var best: Pick? = none
  for column, entries in @columns {
    if picked.has(column) { continue }
    var total = 0
    for row, cost in costs { total += min(cost, entries[row]) }
    if best is some(found) and found.total <= total { continue }
    best = Pick { columns: picked + [column], total }
  }

  best
}

fn CostTable.without_spares(self, pick: Pick) -> List<Size> {
  var kept = pick.columns
  for column in pick.columns {
    others = kept.filter(other => other != column)
    if @row_costs(others).sum() == pick.total { kept = others }
  }

  kept
}

fn CostTable.row_costs(self, picked: [Size]) -> List<Int> {
  var costs = @fallback
  for column in picked {
    for row, entry in @columns[column] { costs[row] = min(costs[row], entry) }
  }

  costs
}
