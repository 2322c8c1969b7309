// Tells, before any order is tried, whether a store is too large to search.
import ./layouts
import ./shop { Line, Order }

// A study is sent between threads, and Chromium can be relied on to send a gigabyte. Each basket
// takes up to 18 bytes of that for each box, and each of its items about as much as 50 boxes do.
const max_size = 50_000_000
const item_size = 50

// `most_boxes` is the largest catalog that these orders could be searched in, which may be 0.
pub data TooLarge { different_orders: Size, boxes: Size, most_boxes: Size }

// Orders for the same things to the same zone count once, since they share a basket.
pub fn too_large(orders: [Order], boxes: Size, limit: Size = max_size) -> TooLarge? {
  // Finding the repeats would slow each key that's typed, and few stores need it.
  if orders.sum(order => boxes + size_of(order.lines)) <= limit { return none }

  different = Map.of(orders, order => ((order.lines, order.zone), size_of(order.lines))).values()
  room = limit - different.sum()
  if different.size * boxes <= room { return none }
  TooLarge { different_orders: different.size, boxes, most_boxes: max(room, 0) / different.size }
}

// Of an order that has too many items to arrange, only its lines are kept.
fn size_of(lines: [Line]) -> Int {
  item_size
    * if layouts.is_too_many(lines) { lines.size } else { lines.sum(line => Int(line.quantity)) }
}
