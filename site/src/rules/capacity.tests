import ./fixtures { cube_box, inches, item, simple_tariff }
import ./study { Study }

table Amount | quantity: Size {
  one        | 1
  two        | 2
  too_many   | 121
}

data Sale { small: Amount, large: Amount?, is_far: Bool }
type Sales = List<Sale> where it.size <= 12

fn order_for(sale: Sale) -> Order {
  var order = Order { id: "", zone: if sale.is_far { "far" } else { "near" } }
  order.add(item(inches(1, 1, 1)), sale.small.quantity)
  if sale.large is some(amount) { order.add(item(inches(2, 2, 2)), amount.quantity) }
  order
}

test "a store is too large just when what its study keeps is over the limit" (
  sales: Sales,
  boxes: u8,
) {
  orders = sales.map(order_for)
  var study = Study([cube_box(4)], simple_tariff(), 1)
  study.add_all(orders)
  size = study.baskets.sum(basket => {
    items = shop.items_of(basket.lines).size
    Int(boxes) + 50 * (if items > 120 { basket.lines.size } else { items })
  })

  expect too_large(orders, boxes, limit: size) is none
  if orders.is_empty() { return }
  expect too_large(orders, boxes, limit: size - 1)
    == TooLarge { different_orders: study.baskets.size, boxes, most_boxes: max(Int(boxes) - 1, 0) }
}

test "an order may have 50 million less 50 boxes for each item, however often it's repeated" {
  orders = List.filled(each(1, 1000), order_for(Sale { small: :two, large: :one, is_far: false }))
  expect too_large(orders, 49_999_850) is none
  expect too_large(orders, 60_000_000)?.most_boxes == 49_999_850
}
