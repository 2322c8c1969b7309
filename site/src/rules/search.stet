// Finds a cheap lineup that respects the staff's choices.
import ./choices { Choices, Slots }
import ./measures { Dimensions, Length }
import ./optimizer { CostTable }
import ./plan { order_cents }
import ./study { Study }

// The lineup that was found with room for this many sizes, and what the past orders would cost in
// it, in cents. Its boxes run from small to large, and a slot is empty if no box would save
// anything.
pub data ShelfOption { key slots: Slots, lineup: List<Size>, cost: Int }

// Searches for the shelf that was asked for, a few smaller ones and a few larger ones. It never
// chooses a box that's too long, but it keeps one that staff have pinned.
pub fn shelf_options(study: Study, choices: Choices, longest_box: Length?) -> List<ShelfOption> {
  claim every option in result { option.keeps_to(study, choices) }
  claim every option in result {
    every box in option.lineup { is_short_or_pinned(box, study, choices, longest_box) }
  }

  options_among(short_boxes(study, longest_box), study, choices)
}

// A limit that no box is over changes no lineup and no cost.
pub proof fn roomy_shelf_changes_nothing(study: Study, choices: Choices, most: Length) {
  require every carton in study.cartons { carton.inside.is_within(Dimensions(most, most, most)) }
  claim if shelf_options(study, choices, none) returns unlimited {
    if shelf_options(study, choices, most) returns limited { limited == unlimited }
  }

  // The limit only reaches the search through this list.
  prove identical(short_boxes(study, most), short_boxes(study, none))
}

fn short_boxes(study: Study, longest_box: Length?) -> List<Size> {
  all: List<Size> = List.filled_by(study.cartons.size, box => box)
  all.filter(box => not study.cartons[box].is_too_long(longest_box))
}

// Starts with the pinned boxes, and chooses the rest from those of `boxes` that aren't banned.
fn options_among(boxes: [Size], study: Study, choices: Choices) -> List<ShelfOption> {
  proved require boxes.all_distinct(box => box) and every box in boxes { box < study.cartons.size }
  claim every option in result { option.keeps_to(study, choices) }
  claim every option in result {
    every box in option.lineup {
      boxes.has(box) or choices.pinned.has(study.cartons[box].name)
    }
  }

  pinned = choices.pinned.filter_map(name => study.box_named(name))
  prove pinned.all_distinct(box => box)
  candidates =
    boxes.filter(box => not pinned.has(box) and not choices.banned.has(study.cartons[box].name))
  var costs = cost_table(study, pinned, candidates)
  var options = List<ShelfOption>()
  for count in max(choices.slots - 3, choices.pinned.size)..=choices.slots + 3 {
    slots = Slots.of(count) else continue
    lineup = fill(slots, pinned, candidates, edit costs)
    options.push(ShelfOption { slots, cost: plan.lineup_cents(study, lineup), lineup })
  }

  options
}

spec fn ShelfOption.keeps_to(self, study: Study, choices: Choices) -> Bool {
  @lineup.size <= @slots
    and @lineup.all_distinct(box => box)
    and (every name in choices.pinned {
      if study.box_named(name) is some(box) { @lineup.has(box) }
    })
    and every box in @lineup { is_allowed(box, study, choices) }
}

spec fn is_allowed(box: Size, study: Study, choices: Choices) -> Bool {
  box < study.cartons.size and not choices.banned.has(study.cartons[box].name)
}

spec fn is_short_or_pinned(
  box: Size,
  study: Study,
  choices: Choices,
  longest_box: Length?,
) -> Bool {
  study.cartons.get(box) is some(carton)
    and if longest_box is some(most) {
      carton.inside.is_within(Dimensions(most, most, most)) or choices.pinned.has(carton.name)
    }
}

// Picks the option for the shelf that was asked for.
pub fn lineup_among(options: [ShelfOption], choices: Choices) -> List<Size> {
  claim any option in options { option.slots == choices.slots and option.lineup == result }

  options.first_where(option => option.slots == choices.slots)?.lineup
    else panic("that shelf is always searched for")
}

fn fill(slots: Slots, pinned: [Size], candidates: [Size], edit costs: CostTable) -> List<Size> {
  proved require pinned.size <= slots and pinned.all_distinct(box => box)
  proved require candidates.all_distinct(box => box)
    and every box in candidates { not pinned.has(box) }
  claim result.size <= slots and result.all_distinct(box => box)
  claim every box in pinned { result.has(box) }
  claim every box in result { pinned.has(box) or candidates.has(box) }

  var lineup: List<Size> = copy pinned
  picked = costs.pick(slots - lineup.size)
  for at, column in picked {
    invariant lineup.all_distinct(box => box)
    invariant every later in at..picked.size {
      if picked[later] < candidates.size { not lineup.has(candidates[picked[later]]) }
    }

    if lineup.size < slots { lineup.push(candidates[column]) }
  }

  lineup.sorted()
}

// There's a row for each basket and a column for each candidate.
fn cost_table(study: Study, pinned: [Size], candidates: [Size]) -> CostTable {
  counts = study.order_counts()
  CostTable(
    candidates.map(box => basket_scores(study, counts, [box])),
    basket_scores(study, counts, pinned),
  )
}

// A score ranks as the cost of all of a basket's orders does, but isn't in cents. A box can cost
// exactly what going oversize would, so the costs are spread out for a tie-break that the box wins.
fn basket_scores(study: Study, counts: [Int], lineup: [Size]) -> List<Int> {
  spread = counts.size + 1
  List.filled_by(counts.size, at => {
    counts[at] * order_cents(study, at, lineup) * spread
      + (if study.baskets[at].fits_none_of(lineup) { 1 } else { 0 })
  })
}
