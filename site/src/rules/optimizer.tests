fn CostTable.has_better_swap(self, picked: [Size]) -> Bool {
  total = @row_costs(picked).sum()
  for added in 0..@columns.size {
    for dropped in picked {
      others = picked.filter(column => column != dropped)
      if @row_costs(others + [added]).sum() < total { return true }
    }
  }

  false
}

test "a tie between two columns doesn't hide a better swap" {
  digits = "222112122 222211222 211212222 212222112 112211222 222212121 221212122 121222222 122222121 222121212 212121122"
  columns = digits.words().list().map(word => word.bytes.map(digit => Int(digit - '0')))
  costs = CostTable { columns, fallback: List.filled(9, 2) }
  expect not costs.has_better_swap(costs.pick(3))
}

// The search keeps the best of several climbs, which would hide most slips in one.
test "each climb ends where no swap helps, however many costs tie" (seed: u64) {
  var rng = random.new(seed)
  for _ in 0..20 {
    columns = List.filled_by(12, _ => List.filled_by(9, _ => if rng.chance(0.25) { 1 } else { 2 }))
    costs = CostTable { columns, fallback: List.filled(9, 2) }
    expect not costs.has_better_swap(costs.improved([0, 1, 2]).columns)
  }
}
