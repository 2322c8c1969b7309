import random
import ./plan { Plan }
import ./fixtures { Side, cube_study, with_slots }

fn find_lineup(study: Study, choices: Choices) -> List<Size> {
  lineup_among(shelf_options(study, choices, none), choices)
}

test "the snug box goes to the orders that come most often" {
  expect find_lineup(cube_study([4, 7, 10], [[4], [7], [10]]), with_slots(2)) == [1, 2]
  study = cube_study([4, 7, 10], [[4], [4], [4], [7], [10]])
  expect find_lineup(study, with_slots(2)) == [0, 2]
}

test "a pinned box takes a slot even if nothing fits it, and a banned one is replaced" {
  study = cube_study([1, 4, 7, 10], [[4], [7]])
  var choices = with_slots(2)
  expect choices.pin("Cube 1")
  expect find_lineup(study, choices) == [0, 2]
  choices.ban("Cube 7")
  expect find_lineup(study, choices) == [0, 3]
}

test "a box that would save nothing isn't stocked" {
  expect find_lineup(cube_study([1, 4, 7, 10], [[4], [11]]), Choices()) == [1]
}

test "a tiny oversize charge doesn't tempt the search to leave orders out" {
  study = cube_study([1, 7, 10], [[1], [7], [7], [7]], oversize_charge: 1)
  expect find_lineup(study, with_slots(1)) == [1]
}

test "a box that costs just what going oversize would is still stocked" {
  expect find_lineup(cube_study([10], [[5]], oversize_charge: 1), Choices()) == [0]
}

test "shelves that are too small for the pins aren't offered" {
  var choices = with_slots(2)
  expect choices.pin("Cube 1") and choices.pin("Cube 10") and not choices.pin("Cube 5")
  options = shelf_options(cube_study([1, 5, 10], [[5]]), choices, none)
  expect options.map(option => (option.slots, option.cost))
    == [(2, 1188), (3, 300), (4, 300), (5, 300)]
}

test "no single swap makes the lineup cheaper" (orders: List<(Side, Side)>) {
  study = cube_study([2, 3, 4, 5, 6, 7, 8, 9, 10, 12], orders.map(((a, b)) => [a, b]))
  lineup = find_lineup(study, with_slots(3))
  found = Plan(study, lineup).cost.total()
  for dropped in lineup {
    for added in 0..10 {
      expect Plan(study, lineup.filter(box => box != dropped) + [added]).cost.total() >= found
    }
  }
}

type Limit = Int where 150 <= it <= 1250

// The model bans each long box by hand, as staff had to. A pin lifts that box's ban.
test "a limit gives every shelf what banning the longer boxes does" (
  orders: List<(Side, Side)>,
  limit: Limit,
  pin: Side?,
) {
  sides = [2, 3, 4, 5, 6, 7, 8, 9, 10, 12]
  study = cube_study(sides, orders.map(((a, b)) => [a, b]))
  longest = each(limit, limit / 100 * 100)
  var choices = with_slots(3), by_hand = with_slots(3)
  for side in sides {
    if side * 100 > longest { by_hand.ban("Cube {side}") }
  }

  if pin is some(side) {
    expect choices.pin("Cube {side}") and by_hand.pin("Cube {side}")
  }

  expect shelf_options(study, choices, longest) == shelf_options(study, by_hand, none)
}

// The search doesn't promise this for every store, so these are fixed ones.
test "on 20 small stores, the search does as well as trying every lineup" {
  var rng = random.new(each(0..20))
  orders: List<List<Int>> = List.filled_by(25, _ => [rng.between(1, 8), rng.between(1, 4)])
  study = cube_study([2, 3, 4, 5, 6, 7, 8, 9, 10, 12], orders)
  var lowest = Int.max_value()
  for a in 0..10 {
    for b in 0..a {
      for c in 0..b { lowest = min(lowest, Plan(study, [a, b, c]).cost.total()) }
    }
  }

  expect Plan(study, find_lineup(study, with_slots(3))).cost.total() == lowest
}
