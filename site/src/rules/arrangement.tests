const mug = Product { sku: "MUG", name: "Mug", size: Dimensions(5, 4, 3), weight: 1, padding: 1 }

fn mug_at(x: Int) -> Placement { Placement { x, y: 1, z: 1, size: mug.size } }

test "an item needs its padding on both sides, in each direction" {
  expect is_arrangement([mug], [mug_at(1)], Dimensions(7, 6, 5))
  expect not is_arrangement([mug], [mug_at(0)], Dimensions(7, 6, 5))
  tight = each(Dimensions(6, 6, 5), Dimensions(7, 5, 5), Dimensions(7, 6, 4))
  expect not is_arrangement([mug], [mug_at(1)], tight)
}

test "neighbors don't share their padding" {
  expect is_arrangement([mug, mug], [mug_at(1), mug_at(8)], Dimensions(14, 6, 5))
  expect not is_arrangement([mug, mug], [mug_at(1), mug_at(7)], Dimensions(14, 6, 5))
}

test "an item may be turned, but not reshaped or left out" {
  roomy = Dimensions(20, 20, 20)
  expect is_arrangement([mug], [Placement { ..mug_at(1), size: Dimensions(3, 5, 4) }], roomy)
  expect not is_arrangement([mug], [Placement { ..mug_at(1), size: Dimensions(6, 5, 2) }], roomy)
  expect not is_arrangement([mug, mug], [mug_at(1)], roomy)
}
