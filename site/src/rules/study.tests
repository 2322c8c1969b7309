import ./fixtures { Side, cube_box, cube_study, inches, item, simple_tariff }
import ./packer
import ./shop { Rate }

test "orders for the same things share a basket, however they're listed" {
  study = cube_study([10], [[2, 3, 2], [3], [2, 2, 3], [2, 3]])
  expect study.orders.map(order => order.basket) == [0, 1, 0, 2]
  expect study.order_counts() == [2, 1, 1]
}

test "a basket is priced in each box that holds it and that a carrier takes" {
  study = cube_study([13, 5, 10, 4], [[5]])
  expect study.baskets[0].cents_by_box == [none, 300, 1188, none]
}

test "a low oversize charge is raised to the cost of the dearest box" {
  expect cube_study([5, 10], [[5]], oversize_charge: 1).baskets[0].oversize_cost == 1188
  expect cube_study([5, 10], [[5]], oversize_charge: 2000).baskets[0].oversize_cost == 2000
}

test "an order of too many items is kept, with no fits" {
  study = cube_study([10], [List.filled(120, 1), List.filled(121, 1)])
  expect study.baskets.map(basket => study.layouts[basket.layouts_at].found.size) == [1, 0]
  expect study.baskets[1].cents_by_box == [none]
}

type SomeCubes = List<Side> where 1 <= it.size <= 20

// The rates take 20 of these cubes in any of these boxes.
test "an order of many items fits each box that the packer can fill with it" (cubes: SomeCubes) {
  study = cube_study([2, 4, 6, 8, 10, 12], [cubes.map(side => side.ceil_div(2))])
  items = shop.items_of(study.baskets[0].lines)
  for box, carton in study.cartons {
    expect study.baskets[0].cents_by_box[box] is not none
      or packer.pack(items, carton.inside) is none
  }
}

test "the same things have a basket for each zone, with that zone's fits and oversize cost" {
  var tariff = Tariff { ..simple_tariff(), filler_price: 0 }
  far = Rate { ..tariff.rates[1], zone: "far", price: 5000 }
  for edit rate in tariff.rates { rate.zone = "near" }
  tariff.rates.push(far)
  var study = Study([cube_box(5), cube_box(10)], tariff, 1)
  for zone in ["far", "near", "far", "near"] {
    var order = Order { id: zone, zone }
    order.add(item(inches(5, 5, 5)), 1)
    study.add(order)
  }

  expect study.orders.map(order => order.basket) == [0, 1, 0, 1]
  expect study.layouts.size == 1
  expect study.baskets[0].cents_by_box == [5100, none]
  expect study.baskets[1].cents_by_box == [300, 1100]
  expect study.baskets.map(basket => basket.oversize_cost) == [5100, 1100]
}
