import ./fixtures { Side, inches, item }

test "an item is turned to fit, down to the last hundredth of its padding" {
  vase = item(inches(3, 2, 8), padding: 50)
  expect pack([vase], inches(9, 4, 3)) == [Placement { x: 50, y: 50, z: 50, size: inches(8, 3, 2) }]
  expect pack([vase], Dimensions(899, 400, 300)) is none
}

test "enough volume isn't enough" {
  cube = item(inches(6, 6, 6))
  expect pack([cube, cube], inches(11, 11, 11)) is none
  expect pack([cube, cube], inches(12, 6, 6)) is not none
}

test "four planks make a pinwheel" {
  expect pack(List.filled(4, item(inches(3, 2, 1))), inches(5, 5, 1)) is not none
}

test "equal items fill a box that is an exact grid of them" (a: Side, b: Side, c: Side) {
  expect pack(List.filled(24, item(inches(a, b, c))), inches(2 * a, 3 * b, 4 * c)) is not none
}

// Two items fit just when some turn of each puts them side by side in some direction.
fn pair_fits(first: Dimensions, second: Dimensions, inside: Dimensions) -> Bool {
  turns(first, 0).any(a => turns(second, 0).any(b => {
    side_by_side = a.length + b.length <= inside.length
      or a.width + b.width <= inside.width
      or a.height + b.height <= inside.height
    a.is_within(inside) and b.is_within(inside) and side_by_side
  }))
}

type Sides = (Side, Side, Side)

test "no way to pack two items is missed" (a: Sides, b: Sides, box: Sides) {
  (first, second) = (inches(a.0, a.1, a.2), inches(b.0, b.1, b.2))
  inside = inches(box.0 + 3, box.1 + 2, box.2)
  found = pack([item(first), item(second)], inside)
  expect (found is not none) == pair_fits(first, second, inside)
}

test "a mixed order goes into a box that could hold it as one stack" (order: List<(Sides, Bool)>) {
  items = order[..min(order.size, 12)].map(
    ((sides, is_fragile)) => item(
      inches(sides.0, sides.1, sides.2),
      padding: if is_fragile { 50 } else { 0 },
    )
  )
  expect pack(items, inches(10, 10, 10 * items.size)) is not none
}
