import ./fixtures { cube_study }

test "each order goes in its cheapest box, and the oversize ones are charged for too" {
  plan = Plan(cube_study([5, 10], [[5], [11], [10], [5]]), [1, 0])
  expect plan.groups.map(group => group.orders) == [[2], [0, 3], [1]]
  expect plan.groups.map(group => group.cost.total()) == [1100, 600, 3000]
  expect plan.cost == Cost { boxes: 300, postage: 1400, oversize: 3000 }
}

test "with no boxes, every order is oversize" {
  plan = Plan(cube_study([5], [[5], [1]]), [])
  expect plan.groups == [Group { box: none, orders: [0, 1], cost: Cost { oversize: 6000 } }]
}

test "an order that costs the same in two boxes goes only in the first" {
  plan = Plan(cube_study([5, 5], [[5]]), [0, 1])
  expect plan.groups.map(group => group.orders.size) == [1, 0, 0]
}

expect Plan(cube_study([5], []), [0]).cost.total() == 0
