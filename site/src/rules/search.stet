// Finds a cheap lineup that respects the staff's choices.
import ./choices { Choices, Slots }
import ./optimizer { CostTable }
import ./plan { Plan, cost_in }
import ./study { Study }

// Returns the boxes from small to large. A slot is left empty if no box would save anything there.
pub fn find_lineup(study: Study, choices: Choices) -> List<Size> {
  claim result.size <= choices.slots and result.all_distinct(box => box)
  claim every name in choices.pinned {
    if study.box_named(name) is some(box) { result.has(box) }
  }

  claim every box in result { is_allowed(box, study, choices) }

  var lineup = choices.pinned.filter_map(name => study.box_named(name))
  prove lineup.all_distinct(box => box)
  var candidates = List<Size>()
  for box, carton in study.cartons {
    invariant every other in candidates { is_allowed(other, study, choices) }
    invariant every other in candidates { other < box and not lineup.has(other) }
    invariant candidates.all_distinct(other => other)

    if not lineup.has(box) and not choices.banned.has(carton.name) { candidates.push(box) }
  }

  picked = cost_table(study, lineup, candidates).pick(choices.slots - lineup.size)
  for at, column in picked {
    invariant lineup.all_distinct(box => box)
    invariant every later in at..picked.size {
      if picked[later] < candidates.size { not lineup.has(candidates[picked[later]]) }
    }

    if lineup.size < choices.slots { lineup.push(candidates[column]) }
  }

  lineup.sorted()
}

spec fn is_allowed(box: Size, study: Study, choices: Choices) -> Bool {
  box < study.cartons.size and not choices.banned.has(study.cartons[box].name)
}

// There's a row for each basket and a column for each candidate.
fn cost_table(study: Study, pinned: [Size], candidates: [Size]) -> CostTable {
  counts = study.order_counts()
  CostTable {
    columns: candidates.map(box => basket_costs(study, counts, [box])),
    fallback: basket_costs(study, counts, pinned),
  }
}

// A box can cost exactly what going oversize would. The costs are spread out to leave room for a
// tie-break, so that the box wins.
fn basket_costs(study: Study, counts: [Int], lineup: [Size]) -> List<Int> {
  spread = counts.size + 1
  List.filled_by(counts.size, at => {
    cost = cost_in(study.baskets[at], lineup)
    counts[at] * cost.total() * spread + (if cost.oversize > 0 { 1 } else { 0 })
  })
}

// What the past orders would cost, in cents, with room for this many sizes.
pub data ShelfOption { key slots: Slots, cost: Int }

// Searches again for a few smaller shelves and a few larger ones.
pub fn shelf_options(study: Study, choices: Choices) -> List<ShelfOption> {
  var options = List<ShelfOption>()
  for count in choices.slots - 3..=choices.slots + 3 {
    slots = Slots.of(count) else continue
    var resized = copy choices
    if not resized.set_slots(slots) { continue }
    options.push(ShelfOption { slots, cost: Plan(study, find_lineup(study, resized)).cost.total() })
  }

  options
}
