fn CostTable.has_better_swap(self, picked: [Size]) -> Bool {
  total = @row_costs(picked).sum()
  for added in 0..@columns.size {
    for dropped in picked {
      others = picked.filter(column => column != dropped)
      if @row_costs(others + [added]).sum() < total { return true }
    }
  }

  false
}

test "a tie between two columns doesn't hide a better swap" {
  digits = "222112122 222211222 211212222 212222112 112211222 222212121 221212122 121222222 122222121 222121212 212121122"
  columns = digits.words().list().map(word => word.bytes.map(digit => Int(digit - '0')))
  var costs = CostTable(columns, List.filled(9, 2))
  picked = costs.pick(3)
  expect not costs.has_better_swap(picked)
}

// The search keeps the best of several climbs, which would hide most slips in one.
test "each climb ends where no swap helps, however many costs tie" (seed: u64) {
  var rng = random.new(seed)
  for _ in 0..20 {
    columns = List.filled_by(12, _ => List.filled_by(9, _ => if rng.chance(0.25) { 1 } else { 2 }))
    var costs = CostTable(columns, List.filled(9, 2))
    picked = costs.improved([0, 1, 2]).columns
    expect not costs.has_better_swap(picked)
  }
}

test "the totals from just each row's bargains are those of adding up every row" (seed: u64) {
  var rng = random.new(seed)
  columns = List.filled_by(8, _ => List.filled_by(9, _ => rng.between(0, 6)))
  costs = CostTable(columns, List.filled_by(9, _ => rng.between(0, 6)))
  picked: List<Size> = List.filled_by(rng.below(4), _ => rng.below(8))
  expect costs.totals_with_each(picked)
    == List.filled_by(8, added => costs.row_costs(picked + [added]).sum())
}
